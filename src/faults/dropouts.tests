// A counter that reads 0 for a while.
import ../bottleneck { Verdict }
import ../checkpoints { Checkpoint }
import ../logs { OpenDay, Trucks }
import ./yards { Origin, expect_no_false_blame, readings_of, verdicts, verdicts_with }

test "a dropout to 0 doesn't get a checkpoint blamed" (
  day: OpenDay,
  is_closed: Bool,
  origin: Origin,
  faulty: Checkpoint,
  first: u8,
  length: u8,
) {
  (truth, marks) = readings_of(day, is_closed, origin)
  var values = truth.map(at => at.at(faulty))
  from = 1 + first % (truth.size - 2)
  if values[from - 1] == 0 { return }  // The counter would only seem to be slow to start.
  for row in from..=from + length % (truth.size - 1 - from) { values[row] = 0 }
  expect_no_false_blame(verdicts_with(truth, marks, faulty, values), truth)
}

test "a dropout just after a counter has left 0 doesn't get a checkpoint blamed" {
  // Nobody waits, and the bay's counter reads 0 three times.
  rows: List<Text> = ["0,0,0,yes", "10,10,10,", "20,20,0,", "30,30,0,", "40,40,0,", "50,50,50,yes"]
  expect verdicts(rows, 1) == List.filled(5, Verdict.flowing)
}

// A counter reads 0 for a while, which may be to the end of the log, and then counts on from there.
data Outage { counter: Checkpoint, first: u8, length: u8, lost: Trucks }

test "a counter that's down for a while doesn't get a checkpoint blamed" (
  day: OpenDay,
  is_closed: Bool,
  origin: Origin,
  outage: Outage,
) {
  (truth, marks) = readings_of(day, is_closed, origin)
  var values = truth.map(at => at.at(outage.counter))
  from = 1 + outage.first % (truth.size - 1)
  if values[from - 1] == 0 { return }  // The counter would only seem to be slow to start.
  back = from + 1 + outage.length % (truth.size - from)
  restart = min(values[back - 1] + outage.lost, values[min(back, values.size - 1)])
  for row in from..values.size {
    values[row] = if row < back { 0 } else { values[row] - restart }
  }

  expect_no_false_blame(verdicts_with(truth, marks, outage.counter, values), truth)
}

// A counter reads 0 for a while, and misses any number of the trucks until it next reads more. It
// may also come back from a total that it saved a little earlier.
data PowerCut { counter: Checkpoint, first: u8, length: u8, missed: u8, unsaved: Trucks }

test "however a counter carries on after a drop to 0, no checkpoint is blamed" (
  day: OpenDay,
  is_closed: Bool,
  origin: Origin,
  cut: PowerCut,
) {
  (truth, marks) = readings_of(day, is_closed, origin)
  var values = truth.map(at => at.at(cut.counter))
  from = 1 + cut.first % (truth.size - 2)
  if values[from - 1] == 0 { return }  // The counter would only seem to be slow to start.
  back = from + 1 + cut.length % (truth.size - 1 - from)

  // One that lost more than half of its total would seem to have counted the rest from 0.
  unsaved = min(cut.unsaved, values[from - 1] / 2)
  lost = min(Int(cut.missed), values[back] - values[from - 1]) + unsaved
  for row in from..values.size {
    values[row] = if row < back { 0 } else { values[row] - lost }
  }

  expect_no_false_blame(verdicts_with(truth, marks, cut.counter, values), truth)
}

test "no checkpoint is blamed if a counter comes back a little lower, and is counted again from 0" {
  // Nobody waits. The bay's counter misses 30 trucks, and comes back 8 lower.
  rows: List<Text> = [
    "100,100,100,yes", "110,110,0,", "120,120,0,", "130,130,0,", "130,130,92,", "900,900,862,yes",
  ]
  expect verdicts(rows, 1, List.filled(5, 3600))
    == [:flowing, :unclear, :unclear, :flowing, :flowing]
}

test "trucks that pass while a counter is down, after the last empty time, aren't taken for a queue" {
  // Nobody waits. The bay's counter misses 35 trucks.
  rows: List<Text> = [
    "900,900,900,yes", "910,910,0,", "920,920,0,", "930,930,0,", "940,940,5,", "950,950,15,",
  ]
  expect verdicts(rows, 1) == [:flowing, :unclear, :unclear, :unclear, :unclear]
}
