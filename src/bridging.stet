// Shortens the list of periods, by joining those on each side of a brief interruption.
import ./bottleneck { Period, Verdict }
import ./checkpoints { Queues }
import ./curves { Curves }

pub type Minutes = Int where 0 <= it <= 1440, "must be from 0 to 1440"

// `periods` are the whole log's, so that a window can't change what's bridged.
pub fn bridge(curves: Curves, periods: [Period], places: Queues, minutes: Minutes) -> List<Period> {
  var found = List<Period>()
  for after in periods {
    // A join leaves the period before it between the same two verdicts, so that needs no second
    // look.
    if found is [.., before, middle]
        and before.verdict == after.verdict
        and curves.elapsed(middle.to) - curves.elapsed(middle.from) < 60 * minutes
        and may_take(curves, middle, after.verdict, places) {
      joined = Period { ..after, from: before.from }
      found.truncate(found.size - 2)
      found.push(joined)
    } else {
      found.push(after)
    }
  }

  found
}

// However brief a period is, it can't be put down to a checkpoint that wasn't holding things up.
fn may_take(curves: Curves, period: Period, verdict: Verdict, places: Queues) -> Bool {
  :held_by(stop) = verdict else return true
  for row in period.from..period.to {
    if not bottleneck.may_name(curves, row, stop, places) { return false }
  }

  true
}
