# Border Queue Curves

Charts the trucks that have passed a border yard's gate, paperwork booth and inspection bay. The gap
up between the curves is the queue, the gap across is the wait, and a slope is a rate. The SVG shows
the curves plain and tilted, labels the longest wait, the largest queue and each period's
bottleneck, and lists every correction that was made to the counters.

## Running it

    stet build -o border-queue
    ./border-queue examples/day.csv -o day.svg            # the chart
    ./border-queue examples/day.csv --rate 48 -o day.svg  # tilted by 48 trucks an hour
    ./border-queue examples/day.csv -f text               # the findings and corrections
    ./border-queue examples/day.csv -f csv                # the corrected counts
    ./border-queue examples/day.csv -f days               # a row of figures for each date
    ./border-queue examples/day.csv --from 13:00 --to 17:00 -o shift.svg
    ./border-queue examples/day.csv -f text --bridge 15   # a shorter list of periods

Without `-o` it prints, and `-` reads standard input. The tilt is the gate's average rate unless you
give one. The chart reads best with a day or a few, so give a longer log a window. examples/day.csv
is a made-up day.

A checkpoint is named as the bottleneck only while the corrected counts show more trucks there than
it has places for. Each has one place, so with three bays pass `--bay-places 3`, and likewise
`--booth-places`. Add a place for each truck that's usually still driving there. Where both could be
named, it's the one with more trucks waiting, or the bay on a tie.

It exits with 1 for a mistake in the readings, 2 for a wrong option or window or a file that can't
be read, and 3 if the output can't be written.

It also exits with 2, and leaves the file alone, if `--out` would replace the readings. With `-` or
any pipe, that means a file that holds the very same bytes. So a pipe that changes the bytes isn't
guarded, and `head -100 in.csv | border-queue - -o in.csv` does replace in.csv.

## The readings

    time,gate,booth,bay,empty
    06:00,48210,7305,912,yes
    06:10,48216,7307,913,
    06:20,48220,7315,922,yes

- `time` rises from row to row. Write them all like `06:30`, or `2027-01-08 06:30`, or
  `2027-01-08T06:30:00+02:00`, which is the form to use across a change of the clocks.
- `gate`, `booth` and `bay` are running totals of up to ten digits, which may start anywhere.
- `empty` is `yes` when the yard was known to be empty. At least one row needs it, and drift can
  only be corrected between two such rows.

Once misreadings are replaced, a step that would count more than 500 trucks, and more than one a
second, is a jump. That includes what a restart would count. A jump counts no trucks, even if all
three counters agree. It's listed as `counter jumped`, and is otherwise judged as a fall.

Before the first empty time and after the last, as in a log of the day so far, one truck in twenty
may be drift. The allowance at a reading is a twentieth of the trucks through the gate between it
and the nearest empty time, rounded down. A checkpoint is named there only if more trucks than that
are waiting for it. A smaller queue that the counts show is called unclear. So is one that may be
left over from a restart, a jump, a drop to 0 or a misreading there, until it grows.

A queue is also unclear if it's the booth's and rests on trucks that the bay has already counted
out, or if it could be the trucks that were lost when two counters restarted or fell back between
the same two empty times.

## One day or shift

`--from TIME` and `--to TIME`, alone or together, limit every format to a window. Write TIME like
the log's times, or as the report shows them. Any dated log also takes `2027-01-08 06:30`, on the
report's clock. `--day 2027-01-05` runs from that midnight to the next on the same clock. It needs a
dated log, and can't be used with the other two. Each end moves to the first reading at or after it,
or else to the last. Both are included, and they have to differ.

The whole log is still corrected and judged, so the counts, truck numbers and verdicts stay the
same, and so does the way that times are written.
- The trucks through the gate and the largest queue go by the window's readings.
- The longest wait is among the trucks above the bay's count at the window's start, up to the gate's
  at its end. It counts in full, and the chart draws it up to the edge.
- Periods are cut at the window's ends. Rates, and the chart's axes and tilt, are for what's shown.
- The drift warning names only the unmeasured stretches that the window reaches into.
- Earlier corrections are listed at the first reading, as one sum for each counter unless it's 0,
  like `gate -500 (brought forward)`.

## A shorter list

`--bridge MINUTES`, from 0 (the default) to 1440, simplifies the report's list of periods, and the
chart's list and bars. A period that's shorter than MINUTES, between two with the same verdict, is
joined to them and takes their verdict. This goes from the earliest to the latest, and a joined
period may be bridged in its turn. Its rate is for all the time that it covers.

A checkpoint is still only named while trucks wait for it. So a blip in a checkpoint's period stays
in the list if nobody was waiting for it, if its queue may be a counter's error, or if the other
checkpoint could be named and had more trucks waiting. A simplified "No bottleneck seen" or
"Unclear" can include spells in which a checkpoint held things up, each shorter than MINUTES. If a
queue keeps clearing, those can add up to hours.

The whole log is bridged, and then cut to any window. The headlines, their marks of doubt, the two
checkpoints' averages, `-f csv` and `-f days` all go by the unbridged periods.

## Figures by day

`-f days` writes a CSV. The time between two readings belongs to the date on which it starts, and
each date that has any in the window gets a row. Exact halves round up. In a log with offsets, dates
go by the first row's offset throughout, so after a change of the clocks they turn an hour away from
local midnight. The rows don't show that offset.

| Column | What it holds |
|-|-|
| `date` | Blank for an undated log. |
| `trucks`, `largest_queue`, `longest_wait_min` | What the report would give for that row's window, or 0. The wait is rounded to the second, and then to the minute. |
| `booth_held_min`, `bay_held_min` | How long each checkpoint is named as the bottleneck. |
| `booth_truck_hours`, `bay_truck_hours` | The trucks beyond its places at each reading, for half the time to each neighboring reading in the row's window. |
| `unclear_truck_hours` | The same, for a queue that may be a counter's error at that reading. It's left out of the other two. |
| `notes` | Whichever of `queue doubtful`, `wait doubtful`, `wait cut off` and `drift unmeasured` that report would show. |

## Doubtful headlines

In the report and on the chart, a headline ends with `(may be a counter's error)` in two cases:
- The largest queue's reading is in an unclear period, and in no period that names a checkpoint. A
  period includes both its ends.
- More than half of the longest wait lies in unclear periods. For a wait of more than an hour, any
  time also counts as unclear that lies between two readings at both of which no truck waits for
  either checkpoint. That's how a truck looks that one counter missed.

In a window, it's still the whole log's periods that decide, and never the bridged ones.

## What the counts can't settle

- A full bay lane that blocks the booth looks like a slow booth.
- Outside the empty times, a real queue within the allowance is unclear at best. Slight drift can
  hide it altogether, as when the gate misses trucks, and give "No queue was seen". Drift that's
  worse than the allowance can still get a checkpoint blamed.
- Between the empty times, errors that cancel out can't be seen, and can make a queue of a few
  trucks. That includes drift that two counters share, since they outvote the third.
- Two counters that are dead from one empty time to the next outvote the good one too. No trucks are
  then shown, and only the corrections tell of it.
- The trucks that a counter misses in an outage are spread like drift, from the empty time before it
  to the one after. That can hide a real queue hours away, or put it down to the other checkpoint,
  with no mark.
- A stuck gate counter hides a queue, even one that the other two agree on, with no mark.
- A stuck bay counter looks like a stopped bay.
- A stuck booth counter can put the bay's real queue down to the booth.
- A false queue can remain if all three counters lose trucks, or if one of two restarts isn't
  recognized. So can one from a counter that's still down after an empty time, if another restarts
  before the next.
- A wrong reading is only noticed if it makes its counter fall or jump. Otherwise, one that lies
  between its neighbors, or is too low in the first row or too high in the last, is treated as
  drift.
- Smaller jumps, of up to 500 trucks or up to one a second, still pass for trucks or drift. They can
  make a false queue or hide a real one, with no mark. That includes the steps to and from two wrong
  readings in a row, and a counter that drops to 0 and comes back with a small, false total.
- A fall doesn't always show which fault it was. A small one, or a restart that soon catches up, is
  mended as a misreading, and a first reading that's too high as a fall or a restart. The verdicts
  allow for that, but the curves, the largest queue and the longest wait can be wrong.
- Once a real queue joins some false trucks and its checkpoint can be named, they all count toward
  that checkpoint's truck-hours, and none as unclear.
- A headline without the mark can still be a counter's error. A false queue that shows at just one
  reading, for instance, makes no period unclear.

## What's proved

These hold for any readings that are accepted, if the program finishes. They're about the counts,
periods and findings as they're worked out, and stop short of the text and the picture.

A rule is about the real yard only where it says "really". The others go by the corrected counts,
and it isn't proved that a faulty counter's corrected counts are close to the truth. What's proved
of a queue holds at the readings, so it may have cleared and formed again between two of them.

The counts:
- Corrected counts are whole numbers that never fall, no checkpoint is ahead of the one before it,
  and all three are equal whenever the yard was known to be empty.
- Each reading plus the corrections recorded up to it is exactly the corrected count.
- Good counters get no correction but their starting value. They're good if none of the three ever
  falls or jumps, and counting from any empty time, none is ahead of the one before it.
- Before drift is spread, no step counts more than 500 trucks and more than one a second, and a step
  that's taken for a jump counts none.

The largest queue and the longest wait, among the readings and the trucks of the log or any window:
- The largest queue is the first reading with the most trucks in the yard.
- No truck waited more than a hundredth of a second longer than the one that's picked, or than 0 if
  none is. That's by the corrected counts, within the log, with trucks passing evenly and in order.
  Its two times are right to within that, and it's "at least" just when it was in the yard at the
  log's start or end.

The bottleneck, before any bridging:
- The periods cover the log with no gap or overlap. At every reading of a period that names a
  checkpoint, the corrected counts show more trucks there than it has places.
- Outside the empty times, no checkpoint is named for a queue within the allowance.
- The booth is never named for trucks that the bay has already counted out. Those are the ones that
  the corrections list as held back at the bay.
- A checkpoint *could be named* between two readings if, at both, more trucks wait for it than any
  allowance. That has to be so without the trucks that are put down to a counter's error. For the
  booth, it also has to be so without those that the bay has counted out.
- If just one checkpoint could be named, it is. If both could be, it's the one with more trucks
  waiting over the two readings, or the bay on a tie. If neither could be, neither is.
- A period ends where its verdict changes, or where a change of rate was found, and nowhere else.
  Finding those changes, and passing them on, is only tested.

Bridging:
- The bridged periods cover the log in order, with no gap or overlap. With 0, they're unchanged.
- A period of MINUTES or longer keeps its verdict throughout.
- Each bridged period begins where one with its verdict began, and ends where one ended.
- A checkpoint is only named where it could be named, as above, and never while the other could be
  and has more trucks waiting.
- No interruption is left, unless bridging it would break that rule. That the earliest goes first,
  and that nothing but interruptions is bridged, is only tested.

Drift, if no counter falls or jumps anywhere in the log:
- Between two empty times, the middle one of the three counters' totals is trusted. The trucks that
  were counted into a queue beyond that total, and those missing from the count out of it, are put
  down to a counter's error. Outside the empty times, there's only the allowance.
- Suppose that between two empty times each counter either misses trucks or adds them, but not both.
  If the middle total is right, trucks really were waiting for any checkpoint that's named there,
  bridged or not. If it's wrong, the real queue may be shorter by that error, and no more.
- On the same terms, some checkpoint is named if, at two readings in a row, more trucks really wait
  for one of them than twice the three counters' errors together. That's before any bridging.

Misreadings, restarts and jumps:
- Suppose that between two empty times the only errors are jumps and restarts from 0, of one counter
  or two. Each is recognized as a jump, a restart or a fall, and the counter misses no trucks after
  the reading that shows it. Then trucks really were waiting for any checkpoint that's named there,
  bridged or not.
- For any other fault, only the sums that take its possible error off a queue are proved. Finding
  and measuring a fault are only tested, and so is that a single one gets nobody blamed.
- If any counter falls or jumps, even once, it isn't proved that a real queue gets a checkpoint
  named.

Windows and days:
- Each end of a window moves to the first reading at or after its time, or else to the last, and
  there's a window whenever those differ. Reading the times is only tested.
- In any window, each reading plus the corrections listed up to it, with those brought forward, is
  exactly the whole log's corrected count.
- A window's periods are the parts of the log's that lie in it, with the same verdicts, and none is
  left out. They cover the window in order, with no gap or overlap, bridged or not.
- The days cover the window with no gap or overlap, and each has all the time that starts on one
  date.
- Before rounding, the days' trucks, held time and truck-hours add up to the whole window's. Each
  waiting truck at a reading is in just one column, which is unclear unless its queue passes the
  tests for naming a checkpoint at that reading.

The test of whether the largest queue is doubtful follows the rule above, for any reading and
periods. Giving it the right ones is only tested.

## What's only tested

- Reading the CSV, and writing the counts, corrections and findings into the four formats. The
  rules of the counts are read back from the printed CSV of generated logs, and the report has to
  list the same corrections.
- That bad counters are mended as NOTES.md says, and that each correction has the right reason. In
  generated dropouts, each zero has to become the nearest count to the straight line.
- That one misreading, drop to 0, restart, fall or jump gets no checkpoint blamed, inside the empty
  times or outside. The generated yards have no drift besides, and a fault that makes its counter
  fall or jump. After a drop to 0, the counter has missed any number of trucks, and starts from 0 or
  carries on from at least half its old total.
- That one wild reading between two good ones, outside the empty times, leaves the verdicts away
  from it as they were. So does a dropout, but for the queue that its missed trucks would be in.
  Between the empty times, a checkpoint is still named if more trucks wait than twice those that one
  jump lost. That a real queue is still named after the other faults has only examples.
- That the booth is only named while trucks are really in the yard, however its counter sticks or
  runs on, if the other two are right.
- Whether the longest wait is doubtful, and that the report and the chart mark just the doubtful
  headlines. Generated logs are compared with a model of both rules.
- That it's the right checkpoint that's named for a long queue, when all three counters drift.
- That outside the empty times, a yard with no queue gets nobody blamed if one counter is off by one
  in 21 or less.
- That good counters get the verdicts that the true queues call for, including which periods are
  unclear and which have no bottleneck.
- The capacities, and that no period is left with a clear change of rate in it.
- The rounding, the notes and the cells of the figures by day. For generated logs and windows, each
  row is compared with the report for its window, and with a model of the totals.
- A window's rates and drift warning, and that its CSV has the same rows as the whole log's.
- That bridging joins the same periods as a slow model does, that the report and the chart show
  them, and that it changes nothing else in any format.
- That `--out` doesn't replace the readings, whether they come by name, by a link, or unchanged
  through a pipe.
- The drawing. The SVG of generated and extreme logs has to be well formed, by the tests' own strict
  reader, with numbers for all its coordinates. Examples check the curves against the axes, and the
  labels, bars and marks. In generated logs, the two labels have to stay inside their boxes, by an
  estimate of the text's width, and clear of each other and of the curves. Any window's curves and
  marks have to stay inside the panels.
- A year of readings at one a minute, which takes about a second and 270 MB in any format, even
  with a backlog that lasts all year. A chart that lists very many corrections or periods
  takes more.
