// Checks which headlines the report and the chart mark, against a plain model of the owner's rule.
import ./chart
import ./checkpoints { Checkpoint, Queues, zero }
import ./findings
import ./gaps
import ./logs {
  Ends, Pause, Step, Trucks, WildLog, curves_of, one_each, row_of, rows_as_counted, true_counts,
}
import ./report
import ./svg { captions_in_box }
import ./windows

const mark = "(may be a counter's error)"

// `verdicts` are those on the time from each reading to the next.
fn model_queue(verdicts: [Verdict], row: Int) -> Bool {
  beside = verdicts[max(row - 1, 0)..min(row + 1, verdicts.size)]
  beside.has(:unclear) and not beside.any(verdict => verdict is :held_by(_))
}

// The seconds until a truck passes, as a numerator and a denominator.
fn model_time(yard: Curves, checkpoint: Checkpoint, truck: Int) -> (i128, i128) {
  counts = yard.points.map(point => point.counts.at(checkpoint))
  row = counts.find_where(count => count >= truck) else return (yard.elapsed(counts.size - 1), 1)
  if row == 0 { return (0, 1) }
  (ahead, behind) = (i128(truck - counts[row - 1]), i128(counts[row] - truck))
  (behind * yard.elapsed(row - 1) + ahead * yard.elapsed(row), ahead + behind)
}

fn model_is_idle(yard: Curves, places: Queues, row: Int) -> Bool {
  yard.points[row..=row + 1].all(point => {
    counts = point.counts
    counts.gate - counts.booth <= places.booth and counts.booth - counts.bay <= places.bay
  })
}

fn model_wait(yard: Curves, verdicts: [Verdict], places: Queues, truck: Int) -> Bool {
  (gate, bay) = (model_time(yard, :gate, truck), model_time(yard, :bay, truck))
  (entered, left, second) = (gate.0 * bay.1, bay.0 * gate.1, gate.1 * bay.1)
  is_long = left - entered > 3600 * second
  var unclear = i128(0)
  for row, verdict in verdicts {
    inside = min(left, second * yard.elapsed(row + 1)) - max(entered, second * yard.elapsed(row))
    is_unclear = verdict is :unclear or (is_long and model_is_idle(yard, places, row))
    if is_unclear and inside > 0 { unclear += inside }
  }

  2 * unclear > left - entered
}

fn is_marked_in(svg: Str, box: Str) -> Bool {
  captions_in_box(svg, box).any(caption => caption.words == mark)
}

// Returns whether the largest queue and the longest wait are marked, having checked both formats.
// In a window, it's still the whole log's verdicts that decide.
fn checked_marks(yard: Curves, ends: Ends, places: Queues = one_each) -> (Bool, Bool) {
  periods = findings.periods_of(yard, places)
  verdicts = periods.flat_map(period => List.filled(period.to - period.from, period.verdict))
  window = each(windows.whole(yard), ends.window_in(yard))
  queue = gaps.largest_queue(yard, window) is some(row) and model_queue(verdicts, row)
  wait = gaps.longest_wait(yard, window) is some(longest)
    and model_wait(yard, verdicts, places, longest.truck)

  found = findings.of_window(yard, places, window)
  text = report.write(yard, found)
  lines = text.lines()
  expect (lines[1].ends_with(" {mark}"), lines[2].ends_with(" {mark}")) == (queue, wait)
  svg = chart.draw(yard, found, 0.0)
  expect (is_marked_in(svg, "queue"), is_marked_in(svg, "wait")) == (queue, wait)
  (queue, wait)
}

test "headlines are marked in just the owner's cases, whatever the counters count" (
  first: Step,
  counted: List<Step>,
  pauses: List<Pause>,
  is_even: Bool,
  ends: Ends,
) {
  // Readings that are evenly spaced make ties. The log may begin and end with trucks in the yard.
  has_empty = first.clears or counted.any(step => step.clears)
  steps = [Step { ..first, clears: not has_empty }] + counted
  rows = [row_of(zero, first.clears)] + rows_as_counted(steps)
  _ = checked_marks(curves_of(rows, if is_even { [] } else { pauses }), ends)
}

test "headlines are marked in just the owner's cases, with any number of places" (
  steps: List<Step>,
  pauses: List<Pause>,
  ends: Ends,
  booth: Trucks,
  bay: Trucks,
) {
  rows = true_counts(steps).map(at => row_of(at, at.gate == at.bay))
  _ = checked_marks(curves_of(rows, pauses), ends, Queues { booth, bay })
}

test "headlines are marked in just the owner's cases, however the counters jump" (
  log: WildLog,
  pauses: List<Pause>,
  ends: Ends,
) {
  _ = checked_marks(curves_of(log.rows(), pauses), ends)
}

test "a wait that's exactly half unclear isn't marked, wherever it falls between the readings" {
  // Every truck is in the yard for the middle period, and for one more period's length around it.
  trucks = each(7, 11, 13, 9_999_999_999)
  pause = max(600, trucks)
  (middle, expected) = each((pause, false), (pause - 1, true))
  rows: List<Text> = [
    "0,0,0,yes",
    "{trucks},0,0,",
    "{trucks},0,0,",
    "{trucks},{trucks},{trucks},yes",
  ]
  periods = [
    Period { from: 0, to: 1, verdict: :unclear },
    Period { from: 1, to: 2, verdict: :flowing },
    Period { from: 2, to: 3, verdict: :unclear },
  ]
  yard = curves_of(rows, [pause, middle, pause])
  for truck in 1..=7 {
    expect is_wait_doubtful(yard, unclear_seconds(yard, periods, one_each), truck) == expected
  }
}

const any_window = Ends { start: 0, length: 9 }

test "time in which nobody waits only counts against a wait of more than an hour" {
  // The last of 3 trucks leaves an hour after it came, or a third of a second more, or a second.
  (rows, pauses, expected) = each(
    (["3,0,0,", "3,3,3,yes"], [600, 3600], false),
    (["3,2,2,", "5,5,5,yes"], [600, 10_801], true),
    (["3,0,0,", "3,3,3,yes"], [600, 3601], true),
  )
  yard = curves_of(["0,0,0,yes", rows[0], rows[1]], pauses)
  expect checked_marks(yard, any_window, Queues { booth: 3, bay: 1 }).1 == expected
}

test "time in which nobody waits has to be more than half of a long wait to mark it" {
  // Truck 2 is at the booth with another for an hour, and then alone.
  (alone, expected) = each((3600, false), (3601, true))
  yard = curves_of(["0,0,0,yes", "2,0,0,", "2,1,1,", "2,2,2,yes"], [7200, 3600, alone])
  expect checked_marks(yard, any_window).1 == expected
}
