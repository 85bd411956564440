# Border Queue Curves

Trucks in a border yard pass a gate, a paperwork booth and an inspection bay, each with its own
counter. This command reads a log of those three counters, and tells you how large the queue grew,
how long the longest wait was, and which checkpoint held things up at each time of day. It draws
that as an SVG chart, or writes it as a report or a CSV.

Real counters drift, misread and restart. So the command first corrects them, using the times when
the yard was known to be empty, and it lists every correction that it made.

Its main rules are proved: the corrected counts never fall, no checkpoint gets ahead of the one
before it, every correction is recorded, and a checkpoint is only named while those counts show
trucks waiting for it. Reading the log, recognizing a counter's faults, and writing the text and the
picture are only tested. [What's proved](#whats-proved) and [What's only tested](#whats-only-tested)
give the details, and [What the counts can't settle](#what-the-counts-cant-settle) gives the limits.

## A first run

The file examples/morning.csv is a made-up log. Each row has a time and the three counters' running
totals, and says `yes` if the yard was known to be empty.

    time,gate,booth,bay,empty
    06:00,48210,7305,912,yes
    06:10,48230,7315,921,
    06:20,48248,7325,931,
    06:30,48254,7334,941,
    06:40,48256,7345,948,
    06:50,48258,7352,952,
    07:00,48260,7354,957,
    07:10,48262,7356,964,yes

In this folder, build the command, save the chart, and print the same findings as a report:

    stet build -o border-queue
    ./border-queue examples/morning.csv -o day.svg
    ./border-queue examples/morning.csv -f text

The last command prints this:

    06:00 to 07:10: 52 trucks through the gate
    Largest queue: 19 trucks, at 06:20, with 18 at the booth and 1 at the bay
    Longest wait: 28 min, truck 44, through the gate at about 06:30
    Paperwork booth as the bottleneck: 62/h on average
    Inspection bay as the bottleneck: 27/h on average

    What held things up
    06:00 to 06:10  No bottleneck seen
    06:10 to 06:40  Paperwork booth, averaging 62/h
    06:40 to 07:00  Inspection bay, averaging 27/h
    07:00 to 07:10  No bottleneck seen

    Corrections (each also applies to the counter's later readings)
    06:00  gate -48210 (starting value)
    06:00  booth -7305 (starting value)
    06:00  bay -912 (starting value)
    06:30  booth +1 (drift)

### Reading the report

The largest queue and the longest wait are the two *headlines*. Both are for the whole yard, from
the gate to past the bay, so they include a truck that's being served. Here the yard was fullest at
06:20, and the 44th truck of the log spent the longest in it. A wait that the log's start or end
cuts off is given as "at least" so long.

"What held things up" divides the log into *periods*, and gives each a *verdict*:
- A checkpoint is named as the bottleneck while trucks wait for it. It had work throughout, so its
  rate shows its capacity. Here the booth held things up while passing 62 trucks an hour, and then
  the bay did while passing 27. Where a rate clearly changes, each part is a period of its own.
- "No bottleneck seen" means that neither checkpoint had trucks waiting from one reading to the
  next.
- "Unclear" means that the counts show trucks waiting, but a counter's error could account for them.
  A headline that rests on such a period ends with `(may be a counter's error)`.

The corrections are the trucks that were added to a counter's readings. The first three here make
the counts start from 0. The last is there because the booth's counter saw only 51 trucks between
the two empty times, where the other two saw 52.

### Reading the chart

Open day.svg in a browser. Its upper panel has a curve for each checkpoint, which shows how many
trucks have passed it. The gap up between two curves is a queue, the gap across is a wait, and a
curve's slope is its rate.

The lower panel shows the same curves tilted, by subtracting a steady rate, so that small changes
stand out. The two headlines are labeled there. Below it are a bar for each period, and the same two
lists as in the report.

## Other ways to run it

The file examples/day.csv is a whole made-up day, with some faults in its counters.

    ./border-queue examples/day.csv --rate 48 -o day.svg  # tilted by 48 trucks an hour
    ./border-queue examples/day.csv -f csv                # the corrected counts
    ./border-queue examples/day.csv -f days               # a row of figures for each date
    ./border-queue examples/day.csv --from 13:00 --to 17:00 -o shift.svg
    ./border-queue examples/day.csv -f text --bridge 15   # a shorter list of periods
    ./border-queue examples/day.csv -f text --bay-places 3

Without `-o` (or `--out`) the command prints what it makes, and with `-` for the file it reads
standard input. The tilt is the gate's average rate unless you give one. The chart reads best with a
day or a few, so give a longer log a window, as in [One day or shift](#one-day-or-shift).

Each checkpoint is taken to have one *place*, for the truck that it's serving. With three bays, pass
`--bay-places 3`, and likewise `--booth-places`. Add a place for each truck that's usually still
driving there.

The command exits with 1 for a mistake in the readings, 2 for a wrong option or window or a file
that can't be read, and 3 if the output can't be written.

It also exits with 2, and leaves the file alone, if `--out` would replace the readings. With `-` or
any pipe, that means a file that holds the very same bytes. So a pipe that changes the bytes isn't
guarded, and `head -100 in.csv | border-queue - -o in.csv` does replace in.csv.

## Writing a log

A log is a CSV with at least two readings, and these five columns:
- `time` rises from row to row. Write them all like `06:30`, or `2027-01-08 06:30`, or
  `2027-01-08T06:30:00+02:00`, which is the form to use across a change of the clocks.
- `gate`, `booth` and `bay` are running totals of up to ten digits, which may start anywhere.
- `empty` is `yes` when the yard was known to be empty. At least one row needs it.

Drift can only be corrected between two empty times. Before the first and after the last it's left
in, and the chart and the report carry a warning.

## One day or shift

`--from TIME` and `--to TIME`, alone or together, limit every format to a window. Write TIME like
the log's times, or as the report shows them, which is without a date only if the whole log is on
one day. Any dated log also takes `2027-01-08 06:30`, on the report's clock. `--day 2027-01-05` runs
from that midnight to the next on the same clock. It needs a dated log, and can't be used with the
other two. Each end moves to the first reading at or after it, or else to the last. Both are
included, and they have to differ.

The whole log is still corrected and judged, so the counts, truck numbers and verdicts stay the
same, and so does the way that times are written.
- The trucks through the gate and the largest queue go by the window's readings.
- The longest wait is among the trucks above the bay's count at the window's start, up to the gate's
  at its end. It counts in full, and the chart draws it up to the edge.
- Periods are cut at the window's ends. Rates, and the chart's axes and tilt, are for what's shown.
- The drift warning names only the unmeasured stretches that the window reaches into.
- Earlier corrections are listed at the first reading, as one sum for each counter unless it's 0,
  like `gate -500 (brought forward)`.

## A shorter list

`--bridge MINUTES`, from 0 (the default) to 1440, simplifies the report's list of periods, and the
chart's list and bars. A period that's shorter than MINUTES, between two with the same verdict, is
joined to them and takes their verdict. This goes from the earliest to the latest, and a joined
period may be bridged in its turn. Its rate is for all the time that it covers.

A checkpoint is still only named while trucks wait for it. So a blip in a checkpoint's period stays
in the list if nobody was waiting for it, if its queue may be a counter's error, or if the other
checkpoint could be named and had more trucks waiting. A simplified "No bottleneck seen" or
"Unclear" can include spells in which a checkpoint held things up, each shorter than MINUTES. If a
queue keeps clearing, those can add up to hours.

The whole log is bridged, and then cut to any window. The headlines, their marks of doubt, the two
checkpoints' averages, `-f csv` and `-f days` all go by the unbridged periods.

## Figures by day

`-f days` writes a CSV. The time between two readings belongs to the date on which it starts, and
each date that has any in the window gets a row. Exact halves round up. In a log with offsets, dates
go by the first row's offset throughout, so after a change of the clocks they turn an hour away from
local midnight. The rows don't show that offset.

| Column | What it holds |
|-|-|
| `date` | Blank for an undated log. |
| `trucks`, `largest_queue`, `longest_wait_min` | What the report would give for that row's window, or 0. The wait is rounded to the second, and then to the minute. |
| `booth_held_min`, `bay_held_min` | How long each checkpoint is named as the bottleneck. |
| `booth_truck_hours`, `bay_truck_hours` | The trucks beyond its places at each reading, for half the time to each neighboring reading in the row's window. |
| `unclear_truck_hours` | The same, for a queue that may be a counter's error at that reading. It's left out of the other two. |
| `notes` | Whichever of `queue doubtful`, `wait doubtful`, `wait cut off` and `drift unmeasured` that report would show. |

## The fine points

### Who is named

The trucks *waiting* for a checkpoint are those that the corrected counts show there, less its
places. A checkpoint is named between two readings only if trucks wait for it at both. Where both
checkpoints could be named, it's the one with more trucks waiting over the two readings, or the bay
on a tie. The gate is never named, since no counter stands before it.

### Jumps

Once misreadings are replaced, a step that would count more than 500 trucks, and more than one a
second, is a jump. That includes what a restart would count. A jump counts no trucks, even if all
three counters agree. It's listed as `counter jumped`, and is otherwise judged as a fall. NOTES.md
says how misreadings, restarts and falls are told apart and mended.

### Unclear queues

Between two empty times, a queue is unclear if the drift that was measured could account for its
waiting trucks.

Before the first empty time and after the last, as in a log of the day so far, one truck in twenty
may be drift. The *allowance* at a reading there is a twentieth of the trucks through the gate
between it and the nearest empty time, by the corrected counts, rounded down. A checkpoint is named
only if more trucks than that are waiting for it. A smaller queue that the counts show is called
unclear. So is one that may be left over from a restart, a jump, a drop to 0 or a misreading there,
until it grows.

A queue is also unclear if it's the booth's and rests on trucks that the bay has already counted
out, or if it could be the trucks that were lost when two counters restarted or fell back between
the same two empty times.

### Doubtful headlines

In the report and on the chart, a headline ends with `(may be a counter's error)` in two cases:
- The largest queue's reading is in an unclear period, and in no period that names a checkpoint. A
  period includes both its ends.
- More than half of the longest wait lies in unclear periods. For a wait of more than an hour, any
  time also counts as unclear that lies between two readings at both of which no truck waits for
  either checkpoint. That's how a truck looks that one counter missed.

In a window, it's still the whole log's periods that decide, and never the bridged ones.

## What the counts can't settle

- Trucks are taken to keep their order, and to pass evenly between readings, so a wait is only as
  exact as the readings are frequent.
- A full bay lane that blocks the booth looks like a slow booth.
- Outside the empty times, a real queue within the allowance is unclear at best. Slight drift can
  hide it altogether, as when the gate misses trucks, and give "No queue was seen". Drift that's
  worse than the allowance can still get a checkpoint blamed.
- Between the empty times, errors that cancel out can't be seen, and can make a queue of a few
  trucks. That includes drift that two counters share, since they outvote the third.
- Two counters that are dead from one empty time to the next outvote the good one too. No trucks are
  then shown, and only the corrections tell of it.
- The trucks that a counter misses in an outage are spread like drift, from the empty time before it
  to the one after. That can hide a real queue hours away, or put it down to the other checkpoint,
  with no mark.
- A stuck gate counter hides a queue, even one that the other two agree on, with no mark.
- A stuck bay counter looks like a stopped bay.
- A stuck booth counter can put the bay's real queue down to the booth.
- A false queue can remain if all three counters lose trucks, or if one of two restarts isn't
  recognized. So can one from a counter that's still down after an empty time, if another restarts
  before the next.
- A wrong reading is only noticed if it makes its counter fall or jump. Otherwise, one that lies
  between its neighbors, or is too low in the first row or too high in the last, is treated as
  drift.
- Smaller jumps, of up to 500 trucks or up to one a second, still pass for trucks or drift. They can
  make a false queue or hide a real one, with no mark. That includes the steps to and from two wrong
  readings in a row, and a counter that drops to 0 and comes back with a small, false total.
- A fall doesn't always show which fault it was. A small one, or a restart that soon catches up, is
  mended as a misreading, and a first reading that's too high as a fall or a restart. The verdicts
  allow for that, but the curves, the largest queue and the longest wait can be wrong.
- Once a real queue joins some false trucks and its checkpoint can be named, they all count toward
  that checkpoint's truck-hours, and none as unclear.
- A headline without the mark can still be a counter's error. A false queue that shows at just one
  reading, for instance, makes no period unclear.

## What's proved

These hold for any readings that are accepted, if the program finishes. They're about the counts,
periods and findings as they're worked out, and stop short of the text and the picture.

A rule is about the real yard only where it says "really". The others go by the corrected counts,
and it isn't proved that a faulty counter's corrected counts are close to the truth. What's proved
of a queue holds at the readings, so it may have cleared and formed again between two of them.

These rules are proved of the counts:
- Corrected counts are whole numbers that never fall, no checkpoint is ahead of the one before it,
  and all three are equal whenever the yard was known to be empty.
- Each reading plus the corrections recorded up to it is exactly the corrected count.
- Good counters get no correction but their starting value. They're good if none of the three ever
  falls or jumps, and counting from any empty time, none is ahead of the one before it.
- Before drift is spread, no step counts more than 500 trucks and more than one a second, and a step
  that's taken for a jump counts none.

These are proved of the headlines, among the readings and the trucks of the log or any window:
- The largest queue is the first reading with the most trucks in the yard.
- No truck waited more than a hundredth of a second longer than the one that's picked, or than 0 if
  none is. That's by the corrected counts, within the log, with trucks passing evenly and in order.
  Its two times are right to within that, and it's "at least" just when it was in the yard at the
  log's start or end.

These are proved of the bottleneck, before any bridging:
- The periods cover the log with no gap or overlap. At every reading of a period that names a
  checkpoint, the corrected counts show more trucks there than it has places.
- Outside the empty times, no checkpoint is named for a queue within the allowance.
- The booth is never named for trucks that the bay has already counted out. Those are the ones that
  the corrections list as held back at the bay.
- A checkpoint *could be named* between two readings if, at both, more trucks wait for it than any
  allowance. That has to be so without the trucks that are put down to a counter's error. For the
  booth, it also has to be so without those that the bay has counted out.
- If just one checkpoint could be named, it is. If both could be, it's the one with more trucks
  waiting over the two readings, or the bay on a tie. If neither could be, neither is.
  The time is then unclear if the counts show trucks waiting for one of them at both readings, and
  otherwise has no bottleneck.
- A period ends where its verdict changes, or where a change of rate was found, and nowhere else.
  Finding those changes, and passing them on, is only tested.

These are proved of bridging:
- The bridged periods cover the log in order, with no gap or overlap. With 0, they're unchanged.
- A period of MINUTES or longer keeps its verdict throughout.
- Each bridged period begins where one with its verdict began, and ends where one ended.
- A checkpoint is only named where it could be named, as above, and never while the other could be
  and has more trucks waiting.
- No interruption is left, unless bridging it would break that rule. That the earliest goes first,
  and that nothing but interruptions is bridged, is only tested.

These are proved of drift, if no counter falls or jumps anywhere in the log:
- Between two empty times, the middle one of the three counters' totals is trusted. The trucks that
  were counted into a queue beyond that total, and those missing from the count out of it, are put
  down to a counter's error. Outside the empty times, there's only the allowance.
- Suppose that between two empty times each counter either misses trucks or adds them, but not both.
  If the middle total is right, trucks really were waiting for any checkpoint that's named there,
  bridged or not. If it's wrong, the real queue may be shorter by that error, and no more.
- On the same terms, some checkpoint is named if, at two readings in a row, more trucks really wait
  for one of them than twice the three counters' errors together. That's before any bridging.

Less is proved of misreadings, restarts and jumps:
- Suppose that between two empty times the only errors are jumps and restarts from 0, of one counter
  or two. Each is recognized as a jump, a restart or a fall, and the counter misses no trucks after
  the reading that shows it. Then trucks really were waiting for any checkpoint that's named there,
  bridged or not.
- For any other fault, only the sums that take its possible error off a queue are proved. Finding
  and measuring a fault are only tested, and so is that a single one gets nobody blamed.
- If any counter falls or jumps, even once, it isn't proved that a real queue gets a checkpoint
  named.

These are proved of windows and days:
- Each end of a window moves to the first reading at or after its time, or else to the last, and
  there's a window whenever those differ. Reading the times is only tested.
- In any window, each reading plus the corrections listed up to it, with those brought forward, is
  exactly the whole log's corrected count.
- A window's periods are the parts of the log's that lie in it, with the same verdicts, and none is
  left out. They cover the window in order, with no gap or overlap, bridged or not.
- The days cover the window with no gap or overlap, and each has all the time that starts on one
  date.
- Before rounding, the days' trucks, held time and truck-hours add up to the whole window's. Each
  waiting truck at a reading is in just one column, which is unclear unless its queue passes the
  tests for naming a checkpoint at that reading.

The test of whether the largest queue is doubtful follows the rule above, for any reading and
periods. Giving it the right ones is only tested.

## What's only tested

Tests check each of these, on examples or on generated logs, but no proof covers them.

- The log is read correctly, and the counts, corrections and findings are written correctly into the
  four formats. The rules of the counts are read back from the printed CSV of generated logs, and
  the report has to list the same corrections.
- Bad counters are mended as NOTES.md says, and each correction has the right reason. In generated
  dropouts, each zero has to become the nearest count to the straight line.
- One misreading, drop to 0, restart, fall or jump gets no checkpoint blamed, inside the empty times
  or outside. The generated yards have no drift besides, and a fault that makes its counter fall or
  jump. After a drop to 0, the counter has missed any number of trucks, and starts from 0 or carries
  on from at least half its old total.
- One wild reading between two good ones, outside the empty times, leaves the verdicts away from it
  as they were. So does a dropout, but for the queue that its missed trucks would be in. Between the
  empty times, a checkpoint is still named if more trucks wait than twice those that one jump lost.
  That a real queue is still named after the other faults has only examples.
- The booth is only named while trucks are really in the yard, however its counter sticks or runs
  on, if the other two are right.
- The longest wait is doubtful in just the cases above, and the report and the chart mark just the
  doubtful headlines. Generated logs are compared with a model of both rules.
- It's the right checkpoint that's named for a long queue, when all three counters drift.
- Outside the empty times, a yard with no queue gets nobody blamed if one counter is off by one in
  21 or less.
- Good counters get the verdicts that the true queues call for, including which periods are unclear
  and which have no bottleneck.
- The capacities are right, and no period is left with a clear change of rate in it.
- The figures by day have the right rounding, notes and cells. For generated logs and windows, each
  row is compared with the report for its window, and with a model of the totals.
- A window has the right rates and drift warning, and its CSV has the same rows as the whole log's.
- Bridging joins the same periods as a slow model does, the report and the chart show them, and it
  changes nothing else in any format.
- `--out` doesn't replace the readings, whether they come by name, by a link, or unchanged through a
  pipe.
- The chart is drawn correctly. The SVG of generated and extreme logs has to be well formed, by the
  tests' own strict reader, with numbers for all its coordinates. Examples check the curves against
  the axes, and the labels, bars and marks. In generated logs, the two labels have to stay inside
  their boxes, by an estimate of the text's width, and clear of each other and of the curves. Any
  window's curves and marks have to stay inside the panels.
- A year of readings at one a minute runs through each format. It takes about a second and 270 MB,
  even with a backlog that lasts all year. A chart that lists very many corrections or periods takes
  more.

To check all of this yourself, run `stet prove --thorough`, and then
`stet test --thorough --scripts`.
