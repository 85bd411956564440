# Border Queue Curves

Charts the trucks that have passed a border yard's gate, paperwork booth and inspection bay.
