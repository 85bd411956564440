// Decides whether the largest queue and the longest wait may be a counter's error.
import ./bottleneck { Period, Verdict }
import ./checkpoints { Stop }
import ./curves { Curves }
import ./gaps { Passing }

// A period includes both its ends, so a reading may be in two.
spec fn is_in(verdict: Verdict, periods: [Period], row: Int) -> Bool {
  any period in periods {
    period.from <= row <= period.to and period.verdict == verdict
  }
}

pub fn is_queue_doubtful(periods: [Period], row: Int) -> Bool {
  claim result
    == (is_in(:unclear, periods, row)
      and every stop: Stop { not is_in(:held_by(stop), periods, row) })

  around = periods.filter(period => period.from <= row <= period.to)
  around.any(period => period.verdict is :unclear)
    and not around.any(period => period.verdict is :held_by(_))
}

// More than half of a wait is unclear just if the unclear time gains on the rest during it. This is
// worked out in whole numbers, since floats could tip a tie either way.
pub fn is_wait_doubtful(curves: Curves, periods: [Period], truck: Int) -> Bool {
  entered = gaps.passing(curves, :gate, truck)
  left = gaps.passing(curves, :bay, truck)

  // This puts it in the other lead's units. That one is whole, so rounding down changes no answer.
  lead_on_entering =
    unclear_lead(curves, periods, entered).mul_div(left.trucks, entered.trucks, :floor)
  unclear_lead(curves, periods, left) > (lead_on_entering else panic("it's within the log"))
}

// The unclear time until a truck passes, less all the other time, in units of 1 / `until.trucks` s.
fn unclear_lead(curves: Curves, periods: [Period], until: Passing) -> i128 {
  second = i128(until.trucks)
  end = second * until.start + i128(until.nth) * until.seconds
  var unclear = i128(0)
  for period in periods {
    if period.verdict is not :unclear { continue }
    unclear += min(second * curves.elapsed(period.to), end)
      - min(second * curves.elapsed(period.from), end)
  }

  unclear - (end - unclear)
}
