// Decides whether the largest queue and the longest wait may be a counter's error.
import ./bottleneck { Period, Verdict }
import ./checkpoints { Queues, Stop }
import ./curves { Curves, Point }
import ./gaps { Passing }

const long_wait_seconds = 3600

// A period includes both its ends, so a reading may be in two.
spec fn is_in(verdict: Verdict, periods: [Period], row: Int) -> Bool {
  any period in periods {
    period.from <= row <= period.to and period.verdict == verdict
  }
}

pub fn is_queue_doubtful(periods: [Period], row: Int) -> Bool {
  claim result
    == (is_in(:unclear, periods, row)
      and every stop: Stop { not is_in(:held_by(stop), periods, row) })

  around = periods.filter(period => period.from <= row <= period.to)
  around.any(period => period.verdict is :unclear)
    and not around.any(period => period.verdict is :held_by(_))
}

// The unclear seconds from the log's start to each reading. With these, a wait can be judged
// without going through all the periods again.
pub type UnclearSeconds {
  in_periods: List<Int>,

  // A truck that a counter missed seems to stay in one of a checkpoint's places. So for a long
  // wait, the time in which nobody waits for either checkpoint is unclear too.
  with_idle_time: List<Int>,
}

pub fn unclear_seconds(curves: Curves, periods: [Period], places: Queues) -> UnclearSeconds {
  var in_periods: List<Int> = [0], with_idle_time: List<Int> = [0]
  for period in periods {
    for row in period.from..period.to {
      seconds = curves.elapsed(row + 1) - curves.elapsed(row)
      is_unclear = period.verdict is :unclear
      is_idle = curves.points[row..=row + 1].all(point => nobody_waits(point, places))
      in_periods.push(in_periods[row] + if is_unclear { seconds } else { 0 })
      with_idle_time.push(with_idle_time[row] + if is_unclear or is_idle { seconds } else { 0 })
    }
  }

  UnclearSeconds { in_periods, with_idle_time }
}

fn nobody_waits(point: Point, places: Queues) -> Bool {
  Stop.all.all(stop => bottleneck.waiting(point, stop, places) <= 0)
}

// More than half of a wait is unclear just if the unclear time gains on the rest during it. This is
// worked out in whole numbers, since floats could tip a tie either way.
pub fn is_wait_doubtful(curves: Curves, seconds: UnclearSeconds, truck: Int) -> Bool {
  entered = gaps.passing(curves, :gate, truck)
  left = gaps.passing(curves, :bay, truck)
  is_long = time_until(left) - i128(left.trucks) * long_wait_seconds
    > in_units_of(left, time_until(entered), entered)
  unclear = if is_long { seconds.with_idle_time[..] } else { seconds.in_periods[..] }
  unclear_lead(curves, unclear, left)
    > in_units_of(left, unclear_lead(curves, unclear, entered), entered)
}

// Converts a time from units of 1 / `from.trucks` s to those of `to`. It's compared with a whole
// number of them, so rounding down changes no answer.
fn in_units_of(to: Passing, time: i128, from: Passing) -> i128 {
  time.mul_div(to.trucks, from.trucks, :floor) else panic("it's within the log")
}

// In units of 1 / `until.trucks` s.
fn time_until(until: Passing) -> i128 {
  i128(until.trucks) * until.start + i128(until.nth) * until.seconds
}

// The unclear time until a truck passes, less all the other time, in units of 1 / `until.trucks` s.
fn unclear_lead(curves: Curves, unclear: [Int], until: Passing) -> i128 {
  start = curves.first().reading.time + until.start
  row = curves.points.partition_point(point => point.reading.time < start)
  lead_at_row = i128(until.trucks) * (2 * unclear[row] - until.start)
  since_row = i128(until.nth) * until.seconds
  if since_row > 0 and unclear[row + 1] > unclear[row] {
    lead_at_row + since_row
  } else {
    lead_at_row - since_row
  }
}
