# Notes

## Open questions
None.

## Rules that must always hold
1. Corrected counts are whole numbers that never fall.
2. No checkpoint gets ahead of the one before it.
3. Whenever the yard was known to be empty, the three corrected counts are equal.
4. Every correction is listed: the readings plus the listed corrections give the corrected counts.
5. Counters that agree and count properly are left alone, apart from where they start. One that
   jumps isn't counting properly, even if the others jump with it.
6. A checkpoint is called the bottleneck only while trucks are actually waiting for it.
7. Where both checkpoints could be named, the one with fewer trucks waiting never is.
8. Outside the empty times, no checkpoint is named for a queue within the allowance for drift.
9. No queue is larger than the one labeled largest, and no wait longer than the one labeled longest.
   In a window, that's among its readings, and the trucks that are in the yard during it.
10. The booth is never named on the strength of trucks that the bay's count was held back by.
11. Between two empty times, if the only errors are two restarts or jumps, each listed as a restart,
    a fall or a jump, no checkpoint is named with nobody waiting.
12. The chart and the report mark a headline as doubtful in just the cases that README.md gives.
13. A window never changes a corrected count, a verdict or a truck's wait.
14. In any window, the readings plus the listed corrections give the corrected counts.
15. Before rounding, the days' trucks, held minutes and truck-hours add up to the whole window's,
    with nothing dropped or counted twice.
16. The periods shown cover the window, in order, with no gap or overlap, bridged or not.
17. Bridging gives no time in a period of MINUTES or longer a different verdict.
18. With `--bridge 0`, no period is joined to another.
19. Rules 6, 7, 8, 10 and 11 hold of the bridged periods too.
20. A jump adds no trucks, however large it is.
21. One jump or one drop to 0, in otherwise good counters, gets no checkpoint named while nobody
    waits for it.
22. However long a dropout lasts, the values that replace its zeros are within half a truck of the
    straight line.

## Other rules
Corrections:
- A reading that's out of line with two neighbors that agree is a misreading, and is replaced by a
  straight line between them. So is a run of zeros after which the counter carries on. If either of
  two readings could be the wrong one, the earlier is replaced, unless the later begins such a run
  of two or more.
- Each zero of a run becomes the value, at its time, on the line between the readings on either side
  of the run, rounded with halves up.
- Otherwise, a counter that falls by more than half has restarted from 0, and one that falls by less
  counted no trucks since the reading before.
- A jump is judged as a fall, so the rules below for a fall hold for it too.
- A counter gets at most one correction for its own faults at a reading. So where the step to or
  from a replaced misreading is a jump, both are listed as one sum, `counter jumped`, unless that's
  0.
- When the counters disagree between two empty times, the one whose total lies between the other
  two wins. Each counter is scaled to that total, in proportion to its own counts. One that counted
  nothing follows its neighbor.
- Before the first empty time and after the last, drift is unknown and left in, and the chart and
  the report carry a warning.
- A count that's still ahead of the one before it is held back. The earlier one is never raised.
- Counts start so that the bay's is 0. That shift is listed as a correction too.

Findings:
- The largest queue and the longest wait are for the whole yard, from the gate to past the bay. Of
  equal queues, the first is labeled. Of equal waits, any may be.
- Trucks are taken to keep their order, and to pass evenly between readings, so a wait is only as
  exact as the readings are frequent. One that the log's start or end cuts off is "at least" so
  long, and is rounded like any other, so it can overstate by 30 s.
- Whether a wait is more than an hour, and whether more than half of it is unclear, go by its exact
  times, and by just the part that's in the log. Exactly half isn't marked.
- On the chart, a doubtful label's mark is a third line in its box.
- The gate is never named as the bottleneck, since no counter stands before it.
- The trucks waiting for a checkpoint are those that the corrected counts show there, less its
  places, so one that's being served isn't waiting. The largest queue and the longest wait do
  include it, since they're the gaps that the chart shows.
- A checkpoint is named between two readings only if trucks wait for it at both.
- Where both could be named, each one's waiting trucks at the two readings are added up, and the one
  with more is named. A tie goes to the bay. A queue that may be a counter's error doesn't compete.
- At a reading before the first empty time or after the last, the allowance for drift is the trucks
  through the gate between it and the nearest empty time, by the corrected counts, divided by 20 and
  rounded down. A checkpoint is named only if more trucks than that are waiting for it. There's no
  allowance between two empty times.
- A queue may be a counter's error if the measured drift could account for its waiting trucks, if
  they're within the allowance, or if they rest on a misreading. A period with only such queues is
  "unclear". Where either of two readings could be the wrong one, both count as misreadings here.
- Where the bay's count is held back, all the trucks that it stands held back by are taken off those
  waiting for the booth. Unless more than any allowance are left, the queue may be a counter's
  error. This is a test of its own, and isn't added to the measured errors.
- Where two or more counters restarted or fell back between the same two empty times, each queue
  there is also judged with the largest of the three totals as the true one. What the checkpoint's
  own counter is short of it may be a counter's error. It's taken off the queue before any drift is
  spread, and isn't added to the measured errors. A fall counts at the reading that shows it, so
  one at an empty time belongs to the stretch that ends there. A misreading doesn't count, and nor
  does a counter that's still down after an empty time.
- Outside the empty times, a fault can be carried into every queue beyond it, going away from the
  nearest empty time. That's so of a misreading at that time, and of a restart or a fall whose lost
  trucks would lengthen the queue: at the stop's own counter after the last empty time, or at the
  one before it before the first. Only what the queue has grown from its shortest good reading since
  the fault is then set against the places and the allowance. The rest may be a counter's error.
  So after a restart, a drop to 0 or a slight misreading there, a real queue is unclear until it
  grows.
- A counter that restarts at 0 may be down, and losing trucks, until it next reads more than 0.
- What a counter first reads after a restart is counted as trucks, but may not be. Outside the empty
  times, where they lengthen a queue, they may be a counter's error until a shorter one is seen.
- A misreading may really have been a fall or a restart. Outside the empty times it's allowed for as
  one, unless the queue just beyond it is less than half of what the reading fell by. A drop to 0
  always is, however large the total was.
- A counter that drops to 0 and comes back lower is mended as a restart. If it's back at half its
  old total or more, and that isn't a jump, it may really have carried on from a saved total. Its
  zeros then count as misreadings, when it's decided whether a queue may be a counter's error.
- A bottleneck's period is split where its curve strays from a straight line by more than 3 trucks
  and more than the square root of the trucks that it passed. Each part gets its own rate.

Bridging:
- An interruption is only bridged into a checkpoint's period if that checkpoint could be named all
  through it, and never has fewer trucks waiting than another that could. So a tie that went to the
  bay can be bridged into the booth's period. One that's left can still be the neighbor of the next.
- Parts that were split by their rates are periods like any others. A short one between two more is
  bridged, but two neighbors aren't joined just for having the same verdict.
- A period's length is its whole length in the log, however little of it a window shows.

Windows:
- Any dated log takes a time like `2027-01-08 06:30`, on the report's clock.
- A time alone, like `06:30`, is taken for a dated log only if the whole log is on one day.
- A window's end can move into a later day, so `--day` can show more than 24 hours.
- The tilt is subtracted from the window's first reading on, so both panels start at its counts.
- A sum that's brought forward gets a tick in the chart's rows of corrections, as a starting value
  does.

Figures by day:
- A row's window runs from its date's first reading in the window to the first reading of a later
  date, or else to the window's end. So a queue or a wait at midnight can show in both days' rows.
- A queue's waiting trucks at a reading go under unclear all together or not at all. They count
  whether or not their checkpoint is named, and whatever the verdict on the period.
- The wait is rounded from its exact length. The report's can be a second less at an exact half.

Input and output:
- Columns are found by name, in any order or case, and others are ignored, though no two may share a
  name. A blank count is refused.
- `empty` also takes y, true and 1, and no, n, false and 0.
- Times with offsets are shown in the first row's offset. Fractions of a second are dropped.
- An ordinary input file is known by its identity, so `--out` may replace a copy of it.
