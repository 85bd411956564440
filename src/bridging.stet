// Shortens the list of periods, by joining those on each side of a brief interruption.
import ./bottleneck { Period, Verdict, covers, is_blame_deserved }
import ./checkpoints { Queues }
import ./curves { Curves }

pub type Minutes = Int where 0 <= it <= 1440, "must be from 0 to 1440"

// `periods` are the whole log's, so that a window can't change what's bridged.
pub fn bridge(curves: Curves, periods: [Period], places: Queues, minutes: Minutes) -> List<Period> {
  proved require covers(periods, 0, curves.points.size - 1)
  proved require every period in periods { is_blame_deserved(curves.points, period, places) }

  claim covers(result, 0, curves.points.size - 1)
  claim if minutes == 0 { result == periods }

  // A period of `minutes` or longer keeps its verdict throughout.
  claim every period in periods {
    if not is_brief(curves, period, minutes) { keeps_verdict(result, period) }
  }

  // Each one begins and ends as periods with its verdict did.
  claim every period in result { has_ends_of(periods, period) }

  // No checkpoint is named unless trucks surely wait for it, nor if more surely wait for the other.
  claim every period in result { is_blame_deserved(curves.points, period, places) }

  // No interruption is left, unless bridging it would break that rule.
  claim every at in 2..result.size {
    not can_bridge(curves, result[at - 2], result[at - 1], result[at], places, minutes)
  }

  var found = List<Period>()
  for at, after in periods {
    invariant if at == 0 { found.size == 0 } else { covers(found, 0, periods[at - 1].to) }
    invariant every period in periods[..at] {
      if not is_brief(curves, period, minutes) { keeps_verdict(found, period) }
    }

    invariant every period in found { is_blame_deserved(curves.points, period, places) }
    invariant every index in 2..found.size {
      not can_bridge(curves, found[index - 2], found[index - 1], found[index], places, minutes)
    }

    // A join leaves the period before it between the same two verdicts, so that needs no second
    // look.
    if found is [.., before, middle]
        and before.verdict == after.verdict
        and curves.elapsed(middle.to) - curves.elapsed(middle.from) < 60 * minutes
        and may_take(curves, middle, after.verdict, places) {
      proof times_rise(curves, middle.from, middle.to)
      prove every period in periods {
        if lies_in(period, middle) { is_brief(curves, period, minutes) }
      } by {
        parts_are_brief(curves, period, middle, minutes)
      }

      joined = Period { ..after, from: before.from }
      found.truncate(found.size - 2)
      found.push(joined)
    } else {
      found.push(after)
    }
  }

  found
}

spec fn is_brief(curves: Curves, period: Period, minutes: Int) -> Bool {
  period.from < period.to < curves.points.size
    and curves.points[period.to].reading.time - curves.points[period.from].reading.time
      < 60 * minutes
}

spec fn keeps_verdict(bridged: [Period], period: Period) -> Bool {
  any outer in bridged { lies_in(period, outer) and outer.verdict == period.verdict }
}

spec fn lies_in(inner: Period, outer: Period) -> Bool {
  outer.from <= inner.from < inner.to <= outer.to
}

spec fn has_ends_of(periods: [Period], joined: Period) -> Bool {
  (any first in periods {
    first.from == joined.from and first.verdict == joined.verdict
  }) and any last in periods { last.to == joined.to and last.verdict == joined.verdict }
}

spec fn can_bridge(
  curves: Curves,
  before: Period,
  middle: Period,
  after: Period,
  places: Queues,
  minutes: Int,
) -> Bool {
  before.verdict == after.verdict
    and is_brief(curves, middle, minutes)
    and is_blame_deserved(curves.points, Period { ..middle, verdict: after.verdict }, places)
}

proof fn parts_are_brief(curves: Curves, inner: Period, outer: Period, minutes: Int) {
  require is_brief(curves, outer, minutes)
  claim if lies_in(inner, outer) { is_brief(curves, inner, minutes) }

  if lies_in(inner, outer) {
    times_rise(curves, outer.from, inner.from)
    times_rise(curves, inner.to, outer.to)
  }
}

proof fn times_rise(curves: Curves, from: Int, to: Int) {
  require 0 <= from <= to < curves.points.size
  claim curves.points[from].reading.time <= curves.points[to].reading.time

  if from < to { times_rise(curves, from, to - 1) }
}

// However brief a period is, it can't be put down to a checkpoint that wasn't holding things up.
fn may_take(curves: Curves, period: Period, verdict: Verdict, places: Queues) -> Bool {
  claim result == is_blame_deserved(curves.points, Period { ..period, verdict }, places)

  :held_by(stop) = verdict else return true
  for row in period.from..period.to {
    if not bottleneck.may_name(curves, row, stop, places) { return false }
  }

  true
}
