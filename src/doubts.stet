// Decides whether the largest queue and the longest wait may be a counter's error.
import ./bottleneck { Period, Verdict }
import ./checkpoints { Queues, Stop }
import ./curves { Curves, Point }
import ./passings

const long_wait_seconds = 3600

// A period includes both its ends, so a reading may be in two.
spec fn is_in(verdict: Verdict, periods: [Period], row: Int) -> Bool {
  any period in periods {
    period.from <= row <= period.to and period.verdict == verdict
  }
}

pub fn is_queue_doubtful(periods: [Period], row: Int) -> Bool {
  claim result
    == (is_in(:unclear, periods, row)
      and every stop: Stop { not is_in(:held_by(stop), periods, row) })

  around = periods.filter(period => period.from <= row <= period.to)
  around.any(period => period.verdict is :unclear)
    and not around.any(period => period.verdict is :held_by(_))
}

// The unclear seconds from the log's start to each reading. With these, a wait can be judged
// without going through all the periods again.
pub type UnclearSeconds {
  in_periods: List<Int>,

  // A truck that a counter missed seems to stay in one of a checkpoint's places. So for a long
  // wait, the time in which nobody waits for either checkpoint is unclear too.
  with_idle_time: List<Int>,
}

pub fn unclear_seconds(curves: Curves, periods: [Period], places: Queues) -> UnclearSeconds {
  var in_periods: List<Int> = [0], with_idle_time: List<Int> = [0]
  for period in periods {
    for row in period.from..period.to {
      seconds = curves.elapsed(row + 1) - curves.elapsed(row)
      is_unclear = period.verdict is :unclear
      is_idle = curves.points[row..=row + 1].all(point => nobody_waits(point, places))
      in_periods.push(in_periods[row] + if is_unclear { seconds } else { 0 })
      with_idle_time.push(with_idle_time[row] + if is_unclear or is_idle { seconds } else { 0 })
    }
  }

  UnclearSeconds { in_periods, with_idle_time }
}

fn nobody_waits(point: Point, places: Queues) -> Bool {
  Stop.all.all(stop => bottleneck.waiting(point, stop, places) <= 0)
}

// A wait is doubtful if more than half of it is unclear.
pub fn is_wait_doubtful(curves: Curves, seconds: UnclearSeconds, truck: Int) -> Bool {
  stay = passings.stay_of(curves, truck)
  if stay.is_longer_than(long_wait_seconds) {
    stay.is_mostly(seconds.with_idle_time)
  } else {
    stay.is_mostly(seconds.in_periods)
  }
}
