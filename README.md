# Border Queue Curves

Charts the trucks that have passed a border yard's gate, paperwork booth and inspection bay. The gap
up between the curves is the queue, the gap across is the wait, and a slope is a rate. The SVG shows
the curves plain and tilted, labels the longest wait, the largest queue and each period's
bottleneck, and lists every correction that was made to the counters.

## Running it

    stet build -o border-queue
    ./border-queue examples/day.csv -o day.svg            # the chart
    ./border-queue examples/day.csv --rate 48 -o day.svg  # tilted by 48 trucks an hour
    ./border-queue examples/day.csv -f text               # the findings and corrections
    ./border-queue examples/day.csv -f csv                # the corrected counts

Without `-o` it prints, and `-` reads standard input. The tilt is the gate's average rate unless you
give one. The chart reads best with a day or a few; examples/day.csv is a made-up day.

A checkpoint is named as the bottleneck only while more trucks are there than it has places for.
Each has one place, so with three bays pass `--bay-places 3`, and likewise `--booth-places`. Add a
place for each truck that's usually still driving there. Where both could be named, it's the one
with more trucks waiting, or the bay on a tie.

It exits with 1 for a mistake in the readings, 2 for a wrong option or a file that can't be read,
and 3 if the output can't be written.

## The readings

    time,gate,booth,bay,empty
    06:00,48210,7305,912,yes
    06:10,48216,7307,913,
    06:20,48220,7315,922,yes

- `time` rises from row to row. Write them all like `06:30`, or `2027-01-08 06:30`, or
  `2027-01-08T06:30:00+02:00`, which is the form to use across a change of the clocks.
- `gate`, `booth` and `bay` are running totals of up to ten digits, which may start anywhere.
- `empty` is `yes` when the yard was known to be empty. At least one row needs it, and drift can
  only be corrected between two such rows.

Before the first empty time and after the last, as in a log of the day so far, one truck in twenty
may be drift. The allowance at a reading is a twentieth of the trucks through the gate between it and
the nearest empty time, rounded down. A checkpoint is named there only if more trucks than that are
waiting for it, and a smaller queue is called unclear.

## What the counts can't settle

- A full bay lane that blocks the booth looks like a slow booth.
- Outside the empty times, a real queue within the allowance is called unclear, and worse drift can
  still get a checkpoint blamed.
- Between the empty times, errors that cancel out can't be seen, and can make a queue of a few
  trucks.

## What's proved

For any readings that are accepted, if the program finishes:

- Corrected counts are whole numbers that never fall, no checkpoint is ahead of the one before it,
  and all three are equal whenever the yard was known to be empty.
- Each reading plus the corrections recorded up to it is exactly the corrected count.
- The periods cover the log with no gap or overlap. At every reading of a period that names a
  checkpoint, the corrected counts show more trucks there than it has places.
- Outside the empty times, no checkpoint is named for a queue within the allowance.
- A checkpoint could be named between two readings if, at both, its waiting trucks exceed any
  allowance and aren't put down to measured drift or a misreading. If just one could be, it is. If
  both could be, it's the one with more trucks waiting over the two readings, or the bay on a tie.
  Working out what to put down to measured drift or a misreading is only tested.
- No reading has more trucks in the yard than the one that's picked as the largest queue.

## What's only tested

- Reading the CSV, and writing the counts, corrections and findings into the three formats.
- That the corrections are sensible: good counters are left alone, and bad ones are mended as
  NOTES.md says.
- That drift doesn't get a checkpoint blamed for a queue that never existed. This is tested on
  generated yards where one counter misses trucks, one counts some twice and one is right, and
  outside the empty times, on yards with no queue and one counter that's off by one in 21 or less.
- That good counters get the verdicts that the true queues call for, including which periods are
  unclear and which have no bottleneck.
- The longest wait, against a truck-by-truck model, and the capacities.
- The drawing, and a year of readings at one a minute, which takes about a second and 200 MB.
