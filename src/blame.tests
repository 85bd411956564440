// Compares the verdicts with the true queues, in generated yards whose counters go wrong.
import ./bottleneck { Verdict }
import ./checkpoints { Checkpoint, Counts, Queues, Stop }
import ./logs { OpenDay, Step, Trucks, curves_of, pauses_for, row_of, true_counts }

// Returns the verdict on the time from each reading to the next.
fn verdicts(rows: [Text], places: Int, pauses: [Int] = []) -> List<Verdict> {
  periods = bottleneck.periods(curves_of(rows, pauses), Queues { booth: places, bay: places })
  periods.flat_map(period => List.filled(period.to - period.from, period.verdict))
}

// The fewest trucks that were really at a stop, at this reading and the next.
fn true_queue(truth: [Counts], row: Int, stop: Stop) -> Int {
  min(truth[row].queue(stop), truth[row + 1].queue(stop))
}

fn expect_no_false_blame(found: [Verdict], truth: [Counts]) {
  for row, verdict in found {
    if verdict is :held_by(stop) { expect true_queue(truth, row, stop) > 1 }
  }
}

// What happens between two readings, with the trucks that each counter gets wrong.
type Slip = Int where 0 <= it <= 3
data Tick { gate: Trucks, booth: Trucks, bay: Trucks, slips: [Slip; 3] }

// The time from one empty yard to the next, after a rush at the gate. All three counters drift,
// each by missing trucks or else by counting extra ones.
data Shift { rush: u8, past_booth: u8, ticks: List<Tick>, misses: [Bool; 3] }

fn Shift.true_counts(self) -> List<Counts> {
  var now = Counts { gate: @rush, booth: min(@past_booth, @rush), bay: 0 }
  var history: List<Counts> = [checkpoints.zero, now]
  for tick in @ticks {
    now.gate += tick.gate
    now.booth = min(now.booth + tick.booth, now.gate)
    now.bay = min(now.bay + tick.bay, now.booth)
    history.push(now)
  }

  history + [Counts { gate: now.gate, booth: now.gate, bay: now.gate }]
}

// How far each counter is from the truth, at each reading.
fn Shift.errors(self) -> List<[Int; 3]> {
  truth = @true_counts()
  var now = [0, 0, 0], history: List<[Int; 3]> = [now]
  for row in 1..truth.size {
    slips = @ticks.get(row - 2)?.slips else [1, 1, 1]
    for index, at in Checkpoint.all {
      passed = truth[row].at(at) - truth[row - 1].at(at)
      now[index] += if @misses[index] { -min(Int(slips[index]), passed) } else { slips[index] }
    }

    history.push(now)
  }

  history
}

// A quiet time comes before the shift and after it, so that it's one stretch among others.
fn Shift.verdicts(self, places: Int) -> List<Verdict> {
  (truth, errors) = (@true_counts(), @errors())
  shown = List.filled_by(truth.size, row => Counts {
    gate: 500 + truth[row].gate + errors[row][0],
    booth: 700 + truth[row].booth + errors[row][1],
    bay: 900 + truth[row].bay + errors[row][2],
  })

  rows = List.filled_by(shown.size, row => row_of(shown[row], row == 0 or row == shown.size - 1))
  found = verdicts(["0,0,0,yes"] + rows + [rows[rows.size - 1]], places, [600] + pauses_for(truth))
  copy found[1..found.size - 1]
}

fn Shift.final_errors(self) -> [Int; 3] { @errors().last() else panic("there are readings") }

// What all three counters have in common can't be measured, so the places have to allow for it.
test "when all three counters drift, a false queue is no larger than the middle one's error" (
  shift: Shift,
) {
  middle = shift.final_errors().sorted()[1]
  expect_no_false_blame(shift.verdicts(1 + middle.abs()), shift.true_counts())
}

test "a long, real queue is still named when the counters drift" (shift: Shift) {
  truth = shift.true_counts()
  drift = shift.final_errors().sum(error => error.abs())
  for row, verdict in shift.verdicts(1) {
    for (stop, other) in [(Stop.booth, Stop.bay), (Stop.bay, Stop.booth)] {
      queue = true_queue(truth, row, stop)
      if queue <= 1 + 2 * drift { continue }
      expect verdict is :held_by(_)
      rival = max(truth[row].queue(other), truth[row + 1].queue(other))
      if queue > rival + 4 * drift { expect verdict == :held_by(stop) }
    }
  }
}

test "a queue is named as soon as it's one truck more than the drift could account for" {
  // In turn the gate adds 5 trucks, the booth misses 5, the booth adds 5, and the bay misses 5.
  (last, stop) = each(
    ("105,100,100", Stop.booth),
    ("100,95,100", Stop.booth),
    ("100,105,100", Stop.bay),
    ("100,100,95", Stop.bay),
  )
  for (queue, expected) in [(6, Verdict.unclear), (7, Verdict.held_by(stop))] {
    busy = if stop is :booth { "{10 + queue},10,10," } else { "{10 + queue},{10 + queue},10," }
    expect verdicts(["0,0,0,yes", busy, busy, "{last},yes"], 1)[1] == expected
  }
}

// One counter gets one reading wrong, with a good one on each side.
data Misreading { counter: Checkpoint, row: u8, error: i8 }

// Where the counters start. The nearer they are to 0, the more one fault looks like another.
table Origin | count: Int {
  zero       | 0
  low        | 7
  high       | 1_000_000
}

// If `is_closed`, the log goes on until the yard is empty again.
fn readings_of(day: OpenDay, is_closed: Bool, origin: Origin) -> (List<Counts>, List<Int>) {
  start = origin.count
  var truth = day.true_counts()
    .map(at => Counts { gate: start + at.gate, booth: start + at.booth, bay: start + at.bay })

  if not is_closed { return (truth, [day.empty_row()]) }
  gate = truth[truth.size - 1].gate
  truth.push(Counts { gate, booth: gate, bay: gate })
  (truth, [day.empty_row(), truth.size - 1])
}

// Returns the verdicts when one counter shows these `values` in place of the truth.
fn verdicts_with(
  truth: [Counts],
  marks: [Int],
  faulty: Checkpoint,
  values: [Int],
) -> List<Verdict> {
  rows = List.filled_by(truth.size, row => {
    shown = Checkpoint.all.map(at => if at == faulty { values[row] } else { truth[row].at(at) })
    "{shown[0]},{shown[1]},{shown[2]},{marks.has(row)}"
  })

  verdicts(rows, 1, pauses_for(truth))
}

test "a misreading doesn't get a checkpoint blamed" (
  day: OpenDay,
  is_closed: Bool,
  misreading: Misreading,
) {
  (truth, marks) = readings_of(day, is_closed, :high)
  var values = truth.map(at => at.at(misreading.counter))
  row = 1 + misreading.row % (truth.size - 2)

  // A wrong reading that lies between its neighbors can't be told from a right one.
  error = Int(misreading.error)
  values[row] = if error < 0 { values[row - 1] + error } else { values[row + 1] + error + 1 }
  expect_no_false_blame(verdicts_with(truth, marks, misreading.counter, values), truth)
}

test "where either of two readings could be the wrong one, neither is evidence of a queue" {
  // The booth's 1005 should be 1020, but it's the 1010 before it that gets replaced.
  rows: List<Text> = [
    "1000,1000,1000,yes", "1010,1010,1010,", "1020,1005,1020,", "1030,1027,1027,",
    "1030,1030,1030,yes",
  ]
  expect verdicts(rows, 1) == [:flowing, :unclear, :unclear, :flowing]
}

test "a dropout to 0 doesn't get a checkpoint blamed" (
  day: OpenDay,
  is_closed: Bool,
  origin: Origin,
  faulty: Checkpoint,
  first: u8,
  length: u8,
) {
  (truth, marks) = readings_of(day, is_closed, origin)
  var values = truth.map(at => at.at(faulty))
  from = 1 + first % (truth.size - 2)
  if values[from - 1] == 0 { return }  // The counter would only seem to be slow to start.
  for row in from..=from + length % (truth.size - 1 - from) { values[row] = 0 }
  expect_no_false_blame(verdicts_with(truth, marks, faulty, values), truth)
}

test "nor does a dropout just after a counter has left 0" {
  // Nobody waits, and the bay's counter reads 0 three times.
  rows: List<Text> = ["0,0,0,yes", "10,10,10,", "20,20,0,", "30,30,0,", "40,40,0,", "50,50,50,yes"]
  expect verdicts(rows, 1) == List.filled(5, Verdict.flowing)
}

test "after a misreading at the last empty time, only a queue's growth is evidence" {
  // The booth's 0 should be 100, and is replaced by 115. Nobody waits until the last two readings.
  rows: List<Text> = [
    "100,100,100,yes", "100,0,100,yes", "130,130,130,", "140,140,140,", "150,145,145,",
    "159,150,150,",
  ]
  expect verdicts(rows, 1) == [:flowing, :flowing, :unclear, :unclear, :held_by(:booth)]
}

test "the same holds before a misreading at the first empty time" {
  // The gate's 0 should be 150, and is replaced by 135. Trucks only wait at the first two readings.
  rows: List<Text> = [
    "100,91,91,", "110,105,105,", "115,115,115,", "120,120,120,", "0,150,150,yes",
    "150,150,150,yes",
  ]
  expect verdicts(rows, 1) == [:held_by(:booth), :unclear, :unclear, :flowing, :flowing]
}

test "the allowance for drift comes on top of a misreading's error" {
  // The booth's queue grows by 6 or 7 while 100 trucks come, and 5 of those may be drift.
  (booth, expected) = each((194, Verdict.unclear), (193, Verdict.held_by(:booth)))
  busy = "200,{booth},{booth},"
  expect verdicts(["100,100,100,yes", "100,0,100,yes", "130,130,130,", busy, busy], 1)[3]
    == expected
}

// A counter starts again from 0, or from somewhat below its count, partway between two readings.
data Setback { counter: Checkpoint, row: u8, restarts: Bool, lost: Trucks, is_slight: Bool }

test "a counter that restarts or falls back doesn't get a checkpoint blamed" (
  day: OpenDay,
  is_closed: Bool,
  origin: Origin,
  setback: Setback,
) {
  (truth, marks) = readings_of(day, is_closed, origin)
  var values = truth.map(at => at.at(setback.counter))
  row = 1 + setback.row % (truth.size - 1)
  drop = if setback.restarts {
    min(values[row - 1] + setback.lost, values[row])
  } else {
    fall = if setback.is_slight { 1 + setback.lost } else { 250_000 }
    values[row] - values[row - 1] + min(fall, values[row - 1] / 2)
  }

  for later in row..values.size { values[later] -= drop }
  if values[row] >= values[row - 1] { return }  // Nothing shows, so this is just drift.
  expect_no_false_blame(verdicts_with(truth, marks, setback.counter, values), truth)
}

// A counter shows any value at all in one row, and either recovers or counts on from that value.
data Jolt { counter: Checkpoint, row: u8, value: u32, recovers: Bool }

test "no fault that makes one counter fall gets a checkpoint blamed" (
  day: OpenDay,
  is_closed: Bool,
  origin: Origin,
  jolt: Jolt,
) {
  (truth, marks) = readings_of(day, is_closed, origin)
  var values = truth.map(at => at.at(jolt.counter))
  row = jolt.row % truth.size
  error = jolt.value - values[row]
  end = if jolt.recovers { row + 1 } else { values.size }
  for wrong in row..end { values[wrong] += error }
  if values.is_sorted() { return }  // Nothing shows, so this is just drift.
  expect_no_false_blame(verdicts_with(truth, marks, jolt.counter, values), truth)
}

// A counter leaps up by more than a truck a second, or else down to less than half of its total,
// and counts on from there. In the second row or the last, that's the same as one wild reading.
data Leap { counter: Checkpoint, row: u8, size: u32, is_up: Bool }

test "however far a counter jumps, nobody is blamed for it, and a long queue is still named" (
  day: OpenDay,
  is_closed: Bool,
  leap: Leap,
) {
  (truth, marks) = readings_of(day, is_closed, :high)
  var values = truth.map(at => at.at(leap.counter))
  jump = 1 + leap.row % (truth.size - 1)
  lost = values[jump] - values[jump - 1]
  beyond = if leap.is_up { values[jump - 1] + leap.size } else { leap.size % 400_000 }
  lands_at = beyond + pauses_for(truth)[jump - 1] + 1
  error = lands_at - values[jump]
  for later in jump..values.size { values[later] += error }
  found = verdicts_with(truth, marks, leap.counter, values)
  expect_no_false_blame(found, truth)

  // Between the empty times, all that's in doubt is the trucks that passed during the jump.
  for row in marks[0]..marks[marks.size - 1] {
    if Stop.all.any(stop => true_queue(truth, row, stop) > 1 + 2 * lost) {
      expect found[row] is :held_by(_)
    }
  }
}

// A counter reads 0 for a while, which may be to the end of the log, and then counts on from there.
data Outage { counter: Checkpoint, first: u8, length: u8, lost: Trucks }

test "a counter that's down for a while doesn't get a checkpoint blamed" (
  day: OpenDay,
  is_closed: Bool,
  origin: Origin,
  outage: Outage,
) {
  (truth, marks) = readings_of(day, is_closed, origin)
  var values = truth.map(at => at.at(outage.counter))
  from = 1 + outage.first % (truth.size - 1)
  if values[from - 1] == 0 { return }  // The counter would only seem to be slow to start.
  back = from + 1 + outage.length % (truth.size - from)
  restart = min(values[back - 1] + outage.lost, values[min(back, values.size - 1)])
  for row in from..values.size {
    values[row] = if row < back { 0 } else { values[row] - restart }
  }

  expect_no_false_blame(verdicts_with(truth, marks, outage.counter, values), truth)
}

// A counter reads 0 for a while, and misses any number of the trucks until it next reads more. It
// may also come back from a total that it saved a little earlier.
data PowerCut { counter: Checkpoint, first: u8, length: u8, missed: u8, unsaved: Trucks }

test "however a counter carries on after a drop to 0, no checkpoint is blamed" (
  day: OpenDay,
  is_closed: Bool,
  origin: Origin,
  cut: PowerCut,
) {
  (truth, marks) = readings_of(day, is_closed, origin)
  var values = truth.map(at => at.at(cut.counter))
  from = 1 + cut.first % (truth.size - 2)
  if values[from - 1] == 0 { return }  // The counter would only seem to be slow to start.
  back = from + 1 + cut.length % (truth.size - 1 - from)

  // One that lost more than half of its total would seem to have counted the rest from 0.
  unsaved = min(cut.unsaved, values[from - 1] / 2)
  lost = min(Int(cut.missed), values[back] - values[from - 1]) + unsaved
  for row in from..values.size {
    values[row] = if row < back { 0 } else { values[row] - lost }
  }

  expect_no_false_blame(verdicts_with(truth, marks, cut.counter, values), truth)
}

test "nor is one blamed if its counter comes back a little lower, and is counted again from 0" {
  // Nobody waits. The bay's counter misses 30 trucks, and comes back 8 lower.
  rows: List<Text> = [
    "100,100,100,yes", "110,110,0,", "120,120,0,", "130,130,0,", "130,130,92,", "900,900,862,yes",
  ]
  expect verdicts(rows, 1, List.filled(5, 3600))
    == [:flowing, :unclear, :unclear, :flowing, :flowing]
}

test "outside the empty times, the trucks that a restart loses aren't taken for a queue" {
  // Nobody waits. The booth loses 10 trucks after the empty time, or else the gate does before it.
  after: List<Text> = ["900,900,900,yes", "910,0,910,", "920,10,920,", "930,20,930,"]
  before: List<Text> = ["900,900,900,", "910,910,910,", "920,920,920,", "0,930,930,yes"]
  expect verdicts(after, 1) == [:flowing, :unclear, :unclear]
  expect verdicts(before, 1) == [:unclear, :unclear, :flowing]
}

test "nor are those that pass while a counter is down, before it starts again from 0" {
  // Nobody waits. The bay's counter misses 35 trucks.
  rows: List<Text> = [
    "900,900,900,yes", "910,910,0,", "920,920,0,", "930,930,0,", "940,940,5,", "950,950,15,",
  ]
  expect verdicts(rows, 1) == [:flowing, :unclear, :unclear, :unclear, :unclear]
}

test "nor are those of a fall or a restart that looks like a misreading" {
  // Nobody waits. The bay's counter drops 15 trucks, or restarts and loses 17 or 20.
  bay = each([1000, 1010, 1005, 1015, 1025, 1035], [0, 10, 3, 13, 23, 33], [0, 10, 20, 10, 20, 30])
  rows = List.filled_by(bay.size, row => "{10 * row},{10 * row},{bay[row]},{row == 0}")
  expect verdicts(rows, 1).last() == :unclear
}

test "a misreading is taken for a fall if the queue beyond it is at least half as long" {
  // The bay's reading falls by 20, and its queue is then 10 or 9.
  (bay, expected) = each((110, Verdict.unclear), (111, Verdict.held_by(:bay)))
  after = "120,120,{bay},"
  rows: List<Text> = ["100,100,100,yes", "110,110,100,", "115,115,80,", after, after]
  expect verdicts(rows, 1).last() == expected
}

test "the trucks that a restart is credited with aren't taken for a queue" {
  // Nobody waits. The gate's first reading is wrong, or its counter is swapped for a used one, or
  // it comes back from a dropout a little behind.
  gate =
    each([99_999, 1010, 1020, 1030, 1040], [1000, 1010, 400, 410, 420], [1000, 0, 0, 990, 1000])
  rows = List.filled_by(gate.size, row => "{gate[row]},{10 * row},{10 * row},{row == 0}")

  // With an hour between the readings, none of those is a jump.
  expect verdicts(rows, 1, List.filled(4, 3600)).last() == :unclear
}

test "those trucks are only taken off a queue until it's been seen to be shorter" {
  // The gate restarts and reads 5. The booth's queue is then 5 or 0, and later 6.
  (booth, expected) = each((900, Verdict.unclear), (905, Verdict.held_by(:booth)))
  rows: List<Text> = ["900,900,900,yes", "5,{booth},900,", "11,905,905,", "11,905,905,"]
  expect verdicts(rows, 1)[2] == expected
}

test "after a restart, a queue is named once it has grown from its shortest" {
  // The curves show 30, 30, 10, 20 and 20 at the booth, of which 10 were lost in the restart.
  rows: List<Text> = [
    "900,900,900,yes", "930,0,910,", "940,10,920,", "940,30,940,", "950,30,940,", "950,30,940,",
  ]
  expect verdicts(rows, 1) == [:flowing, :unclear, :unclear, :unclear, :held_by(:booth)]
}

test "a restart doesn't hide a queue that it can't have caused" {
  // The booth has a queue, and the gate restarts after the empty time or the booth before it.
  after: List<Text> = ["900,900,900,yes", "930,910,910,", "10,920,920,", "20,930,930,"]
  before: List<Text> = ["920,900,900,", "930,10,910,", "940,20,920,", "940,40,940,yes"]
  expect verdicts(after, 1) == [:flowing, :held_by(:booth), :held_by(:booth)]
  expect verdicts(before, 1) == [:held_by(:booth), :held_by(:booth), :flowing]
}

test "a wild reading hides no queue outside the empty times, and a dropout only one that it may make" (
  day: OpenDay,
  faulty: Checkpoint,
  first: u8,
  wild: Wild,
) {
  (truth, marks) = readings_of(day, false, :high)
  var values = truth.map(at => at.at(faulty))
  expected = verdicts_with(truth, marks, faulty, values)
  from = 1 + first % (truth.size - 2)
  to = min(from + wild.rows, truth.size - 1)
  if from <= marks[0] < to { return }  // Every queue would be counted from an estimate.
  for row in from..to { values[row] = wild.value }
  for row, verdict in verdicts_with(truth, marks, faulty, values) {
    // Beyond a dropout, the trucks that it may have missed would be in one stop's queue.
    may_be_missed = wild is :dropout
      and expected[row] is :held_by(stop)
      and if from > marks[0] {
        row >= to and stop.checkpoint == faulty
      } else {
        row < from and stop.before == faulty
      }

    if (row + 1 < from or row >= to) and not may_be_missed { expect verdict == expected[row] }
  }
}

table Wild | value: Int | rows: Int {
  too_low  | 1234       | 1
  too_high | 9_999_999  | 1
  dropout  | 0          | 3
}

test "a long, real queue is still named at good readings, between two empty times" {
  // The booth misreads, restarts or falls back, and has 50 or more waiting throughout.
  booth = each([910, 99_999, 930, 940, 1000], [910, 5, 15, 25, 85], [910, 620, 630, 640, 700])
  rows: List<Text> = [
    "900,900,900,yes",
    "1000,{booth[0]},910,",
    "1000,{booth[1]},920,",
    "1000,{booth[2]},930,",
    "1000,{booth[3]},940,",
    "1000,{booth[4]},1000,yes",
  ]
  expect verdicts(rows, 1)[3] == :held_by(:booth)
}

test "the booth isn't blamed for trucks that the bay has counted out" {
  // Nobody waits. The booth's counter sticks, and then catches up or counts on from where it was.
  stuck: List<Text> = ["0,0,0,yes", "10,10,10,", "20,10,20,", "30,10,30,"]
  expect verdicts(stuck + ["40,10,40,", "50,50,50,yes"], 1)
    == [:flowing, :flowing, :unclear, :unclear, :flowing]
  expect verdicts(stuck + ["45,25,45,", "65,45,65,"], 1)
    == [:flowing, :flowing, :unclear, :unclear, :unclear]
}

test "however the booth's counter keeps count, it isn't blamed for trucks that have left" (
  day: OpenDay,
  is_closed: Bool,
  counted: List<Trucks?>,
) {
  // Between two readings it counts any number, or else puts itself right if it's behind.
  (truth, marks) = readings_of(day, is_closed, :high)
  var values: List<Int> = [truth[0].booth]
  for row in 1..truth.size {
    values.push(
      if counted.get(row - 1) is some(some(trucks)) {
        values[row - 1] + trucks
      } else {
        max(values[row - 1], truth[row].booth)
      }
    )
  }

  for row, verdict in verdicts_with(truth, marks, :booth, values) {
    if verdict == :held_by(:booth) { expect truth[row..=row + 1].all(at => at.gate - at.bay > 1) }
  }
}

test "two counters that restart don't outvote the good one" {
  // Nobody waits. The bay's counter loses 20 trucks, and the booth's does at the closing reading.
  rows: List<Text> = [
    "1000,1000,1000,yes", "1030,1030,10,", "1045,1045,25,", "1090,1090,70,", "1120,10,100,yes",
  ]
  expect verdicts(rows, 1) == [:flowing, :unclear, :unclear, :flowing]
}

// A counter starts again from 0 just before a row, and loses up to this many of the trucks since
// the row before.
data Restart { counter: Checkpoint, row: u8, lost: Trucks }

// Returns the rows of a yard that's only marked empty at its start and end, or none if either
// restart isn't listed as a restart or a fall.
fn rows_with(truth: [Counts], origin: Origin, restarts: [Restart; 2]) -> List<Text>? {
  row_for = restarts.map(restart => 1 + restart.row % (truth.size - 1))
  var shown = [origin.count; 3], rows: List<Text> = []
  for row, counts in truth {
    for index, at in Checkpoint.all {
      passed = counts.at(at) - truth[max(row - 1, 0)].at(at)
      shown[index] += passed
      for which, restart in restarts {
        if restart.counter == at and row_for[which] == row {
          shown[index] = max(passed - restart.lost, 0)
        }
      }
    }

    rows.push("{shown[0]},{shown[1]},{shown[2]},{row == 0 or row == truth.size - 1}")
  }

  points = curves_of(rows, pauses_for(truth)).points
  for which, restart in restarts {
    is_listed = points[row_for[which]].corrections.any(each => {
      each.checkpoint == restart.counter and each.reason is :fault(:restarted | :fell_back)
    })

    if not is_listed { return none }
  }

  rows
}

test "two listed restarts between two empty times don't get a checkpoint blamed" (
  steps: List<Step>,
  origin: Origin,
  restarts: [Restart; 2],
) {
  truth = true_counts(steps)
  rows = rows_with(truth, origin, restarts) else return
  expect_no_false_blame(verdicts(rows, 1, pauses_for(truth)), truth)
}

test "nor do they at any two rows of a busy yard where nobody waits" {
  truth = [0, 12, 15, 27, 30, 42].map(trucks => Counts { gate: trucks, booth: trucks, bay: trucks })
  first = Restart { counter: each(Checkpoint.all), row: u8(each(0..5)), lost: 8 }
  second = Restart { counter: each(Checkpoint.all), row: u8(each(0..5)), lost: each(3, 8, 12) }
  rows = rows_with(truth, :high, [first, second]) else return
  expect verdicts(rows, 1).all(verdict => verdict is :unclear | :flowing)
}

test "after two falls, a queue is named once it's more than its counter is short of the most" {
  // The bay restarts, and is 5 short of the gate. The booth restarts or falls back. The bay's queue
  // is 7 or 6 as read.
  (bay, expected) = each((13, Verdict.held_by(:bay)), (14, Verdict.unclear))
  busy = "520,520,{bay},"
  rows: List<Text> = ["500,500,500,yes", busy, busy, "555,555,50,", "560,{each(0, 500)},55,yes"]
  expect verdicts(rows, 1)[1] == expected
}

test "only the falls of two counters, between the same two empty times, make the largest total count" {
  // The bay has 5 waiting. It and the booth count 60 between the last two empty times, and the gate
  // counts 70. The bay restarts there each time.
  (booth, expected) = each(
    ([900, 900, 920, 920, 950, 10], Verdict.unclear),  // It restarts at the closing reading,
    ([900, 0, 20, 20, 50, 60], Verdict.held_by(:bay)),  // or at the opening one,
    ([900, 900, 920, 920, 9999, 960], Verdict.held_by(:bay)),  // or misreads.
  )
  (gate, bay) = ([0, 0, 20, 20, 50, 70], [900, 900, 14, 14, 50, 60])
  rows = List.filled_by(6, row => "{gate[row]},{booth[row]},{bay[row]},{row is 0 | 1 | 5}")
  expect verdicts(rows, 1)[2] == expected
}

test "a jump counts as one of those two falls" {
  // Nobody waits. The bay's counter restarts and loses 20 trucks, and the booth's jumps over 30.
  rows: List<Text> = [
    "1000,1000,1000,yes", "1030,1030,10,", "1045,1045,25,", "1090,1090,70,", "1120,9000,100,yes",
  ]
  expect verdicts(rows, 1) == [:flowing, :unclear, :unclear, :flowing]
}

test "one counter that falls twice is still outvoted" {
  rows: List<Text> = ["0,0,900,yes", "20,20,14,", "20,20,14,", "50,50,50,", "70,60,10,yes"]
  expect verdicts(rows, 1)[1] == :held_by(:bay)
}
