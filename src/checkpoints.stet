// The yard's three checkpoints, in the order that a truck passes them.

pub table Checkpoint | title: Str {
  gate               | "Gate"
  booth              | "Paperwork booth"
  bay                | "Inspection bay"
}

// How many trucks have passed each checkpoint.
pub data Counts { gate: Int, booth: Int, bay: Int }

pub fn Counts.at(self, checkpoint: Checkpoint) -> Int {
  match checkpoint {
    :gate => @gate
    :booth => @booth
    :bay => @bay
  }
}
