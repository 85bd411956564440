# Notes

## Rules that must always hold
The counts:
1. Corrected counts are whole numbers that never fall.
2. No checkpoint gets ahead of the one before it.
3. Whenever the yard was known to be empty, the three corrected counts are equal.
4. Every correction is listed. In the whole log or any window, the readings plus the listed
   corrections give the corrected counts.
5. Counters that agree and count properly are left alone, apart from where they start. One that
   jumps isn't counting properly, even if the others jump with it.
6. A jump adds no trucks, however large it is.
7. However long a dropout lasts, the values that replace its zeros are within half a truck of the
   straight line.

Who is named, bridged or not:

8. A checkpoint is called the bottleneck only while trucks are actually waiting for it. That holds
   through one jump or one drop to 0 in otherwise good counters. Between two empty times, it also
   holds if the only errors are two restarts or jumps, each listed as a restart, a fall or a jump.
9. Where both checkpoints could be named, the one with fewer trucks waiting never is.
10. Outside the empty times, no checkpoint is named for a queue within the allowance for drift.
11. The booth is never named on the strength of trucks that the bay's count was held back by.

What's shown:

12. No queue is larger than the one labeled largest, and no wait longer than the one labeled
    longest. In a window, that's among its readings, and the trucks that are in the yard during it.
13. The chart and the report mark a headline as doubtful in just the cases that README.md gives.
14. A window never changes a corrected count, a verdict or a truck's wait.
15. The periods shown cover the window, in order, with no gap or overlap, bridged or not.
16. Bridging gives no time in a period of MINUTES or longer a different verdict, and with
    `--bridge 0` it joins no periods.
17. Before rounding, the days' trucks, held minutes and truck-hours add up to the whole window's,
    with nothing dropped or counted twice.

## Other rules
Mending one counter:
- A reading that's out of line with two neighbors that agree is a misreading. So is a run of zeros
  after which the counter carries on. Each becomes the value, at its time, on the straight line
  between the readings on either side, rounded with halves up.
- If either of two readings could be the wrong one, the earlier is replaced, unless the later begins
  such a run of two or more zeros.
- Once misreadings are replaced, a counter that falls by more than half has restarted from 0, and
  one that falls by less counted no trucks since the reading before.
- A counter gets at most one correction for its own faults at a reading. So where the step to or
  from a replaced misreading is a jump, both are listed as one sum, `counter jumped`, unless that's
  0.

Lining the counters up:
- Between two empty times, each counter is scaled to the middle total, in proportion to its own
  counts. One that counted nothing follows its neighbor.
- A count that's still ahead of the one before it is held back. The earlier one is never raised.
- Counts start so that the bay's is 0.

Queues that may be a counter's error:
- Such a queue doesn't compete with the other checkpoint's, however long it is.
- A queue that rests on a misreading is one. Where either of two readings could be the wrong one,
  both count as misreadings here.
- A counter that drops to 0 and comes back lower is mended as a restart. If it's back at half its
  old total or more, and that isn't a jump, it may really have carried on from a saved total. Its
  zeros then count as misreadings here too.
- Taking the trucks that the bay is held back by off the booth's queue is a test of its own. They
  aren't added to the measured errors.
- Where two or more counters restarted or fell back between the same two empty times, each queue
  there is also judged with the largest of the three totals as the true one. What the checkpoint's
  own counter is short of it may be a counter's error. It's taken off the queue before any drift is
  spread, and isn't added to the measured errors. A fall counts at the reading that shows it, so
  one at an empty time belongs to the stretch that ends there. A misreading doesn't count, and nor
  does a counter that's still down after an empty time.
- Outside the empty times, a fault can be carried into every queue beyond it, going away from the
  nearest empty time. That's so of a misreading at that time, and of a restart or a fall whose lost
  trucks would lengthen the queue: at the stop's own counter after the last empty time, or at the
  one before it before the first. Only what the queue has grown from its shortest good reading since
  the fault is then set against the places and the allowance.
- A counter that restarts at 0 may be down, and losing trucks, until it next reads more than 0.
- What a counter first reads after a restart is counted as trucks, but may not be. Outside the empty
  times, where they lengthen a queue, they may be a counter's error until a shorter one is seen.
- A misreading may really have been a fall or a restart. Outside the empty times it's allowed for as
  one, unless the queue just beyond it is less than half of what the reading fell by. A drop to 0
  always is, however large the total was.

Headlines:
- Of equal waits, any may be labeled the longest.
- A wait that's "at least" so long is rounded like any other, so it can overstate by 30 s.
- Whether a wait is more than an hour, and whether more than half of it is unclear, go by its exact
  times, and by just the part that's in the log.
- On the chart, a doubtful label's mark is a third line in its box.

Periods:
- A bottleneck's period is split where its curve strays from a straight line by more than 3 trucks
  and more than the square root of the trucks that it passed.
- For bridging, those parts are periods like any others. A short one between two more is bridged,
  but two neighbors aren't joined just for having the same verdict.
- A tie that went to the bay can be bridged into the booth's period.
- An interruption that can't be bridged can still be the neighbor of the next.

Windows:
- A window's end can move into a later day, so `--day` can show more than 24 hours.
- The tilt is subtracted from the window's first reading on, so both panels start at its counts.
- A sum that's brought forward gets a tick in the chart's rows of corrections, as a starting value
  does.

Figures by day:
- A row's window runs from its date's first reading in the window to the first reading of a later
  date, or else to the window's end. So a queue or a wait at midnight can show in both days' rows.
- A queue's waiting trucks count whether or not their checkpoint is named, and whatever the verdict
  on the period. At a reading, they go under unclear all together or not at all.
- The wait is rounded from its exact length. The report's can be a second less at an exact half.

Input and output:
- Columns are found by name, in any order or case, and others are ignored, though no two may share a
  name. A blank count is refused.
- `empty` also takes y, true and 1, and no, n, false and 0.
- Times with offsets are shown in the first row's offset. Fractions of a second are dropped.
- An ordinary input file is known by its identity, so `--out` may replace a copy of it.
