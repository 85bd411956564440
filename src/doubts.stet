// Decides whether the largest queue and the longest wait may be a counter's error.
import ./bottleneck { Period, Verdict }
import ./checkpoints { Stop }
import ./curves { Curves }
import ./gaps { Passing }

// A period includes both its ends, so a reading may be in two.
spec fn is_in(verdict: Verdict, periods: [Period], row: Int) -> Bool {
  any period in periods {
    period.from <= row <= period.to and period.verdict == verdict
  }
}

pub fn is_queue_doubtful(periods: [Period], row: Int) -> Bool {
  claim result
    == (is_in(:unclear, periods, row)
      and every stop: Stop { not is_in(:held_by(stop), periods, row) })

  around = periods.filter(period => period.from <= row <= period.to)
  around.any(period => period.verdict is :unclear)
    and not around.any(period => period.verdict is :held_by(_))
}

// The unclear seconds from the log's start to each reading. With these, a wait can be judged
// without going through all the periods again.
pub fn unclear_seconds(curves: Curves, periods: [Period]) -> List<Int> {
  var totals: List<Int> = [0]
  for period in periods {
    for row in period.from..period.to {
      seconds = curves.elapsed(row + 1) - curves.elapsed(row)
      totals.push(totals[row] + if period.verdict is :unclear { seconds } else { 0 })
    }
  }

  totals
}

// More than half of a wait is unclear just if the unclear time gains on the rest during it. This is
// worked out in whole numbers, since floats could tip a tie either way.
pub fn is_wait_doubtful(curves: Curves, unclear: [Int], truck: Int) -> Bool {
  entered = gaps.passing(curves, :gate, truck)
  left = gaps.passing(curves, :bay, truck)

  // This puts it in the other lead's units. That one is whole, so rounding down changes no answer.
  lead_on_entering =
    unclear_lead(curves, unclear, entered).mul_div(left.trucks, entered.trucks, :floor)
  unclear_lead(curves, unclear, left) > (lead_on_entering else panic("it's within the log"))
}

// The unclear time until a truck passes, less all the other time, in units of 1 / `until.trucks` s.
fn unclear_lead(curves: Curves, unclear: [Int], until: Passing) -> i128 {
  start = curves.first().reading.time + until.start
  row = curves.points.partition_point(point => point.reading.time < start)
  lead_at_row = i128(until.trucks) * (2 * unclear[row] - until.start)
  since_row = i128(until.nth) * until.seconds
  if since_row > 0 and unclear[row + 1] > unclear[row] {
    lead_at_row + since_row
  } else {
    lead_at_row - since_row
  }
}
