// Mends the faults that show in one counter's own readings, where it goes backward or jumps.
import ./checkpoints { Checkpoint }
import ./readings { Log, Reading }

// A step of more trucks than this is a jump, if it's also more than one a second.
const max_sudden_trucks = 500

pub type Fault = misread | after_misread | restarted | fell_back | jumped

pub data Mended {
  count: Int,
  fault: Fault? = none,      // Why the count didn't move as the reading did.
  is_suspect: Bool = false,  // The count is an estimate, or a reading that may be a misreading.

  // The counter fell, jumped or was down, so trucks may have passed uncounted since the reading
  // before.
  is_interrupted: Bool = false,

  // The trucks so far that were only counted on the assumption that it had started again from 0.
  assumed: Int = 0,

  // How far the readings fell, if this one is a misreading. The counter may have really fallen
  // instead, and would then be short by at least this many from here on.
  possible_loss: Int? = none,
}

// The counter restarted or fell back at this reading, or jumped, which is judged as a fall. A
// misreading doesn't count.
pub fn Mended.fell(self) -> Bool { @fault is some(:restarted | :fell_back | :jumped) }

pub spec fn never_falls_or_jumps(readings: [Reading], checkpoint: Checkpoint) -> Bool {
  every row in 1..readings.size {
    trucks = readings[row].counts.at(checkpoint) - readings[row - 1].counts.at(checkpoint)
    trucks >= 0 and is_believable(trucks, readings[row - 1], readings[row])
  }
}

// The owner's limit on one step: up to 500 trucks, or else up to one a second.
spec fn is_believable(trucks: Int, from: Reading, to: Reading) -> Bool {
  trucks <= 500 or trucks <= to.time - from.time
}

pub fn mend(log: Log, checkpoint: Checkpoint) -> List<Mended> {
  claim result.size == log.readings.size
  claim every row in 1..result.size { result[row - 1].count <= result[row].count }

  // Whatever the counter reads, no step counts more trucks than could have passed.
  claim every row in 1..result.size {
    trucks = result[row].count - result[row - 1].count
    is_believable(trucks, log.readings[row - 1], log.readings[row])
  }

  // A counter that never falls or jumps is left alone.
  claim if never_falls_or_jumps(log.readings, checkpoint) {
    every row, reading in log.readings { is_as_read(result[row], reading, checkpoint) }
  }

  claim every mended in result { mended.is_suspect or mended.fault != :misread }
  claim every mended in result {
    if mended.fault is some(:restarted | :fell_back | :jumped) { mended.is_interrupted }
  }

  // A step with no fault is counted as read, a fall is credited with no more than it reads, and a
  // jump with nothing.
  claim every row in 1..result.size { is_step_credited(result, log.readings, checkpoint, row) }

  readings = log.readings
  values = readings.map(reading => reading.counts.at(checkpoint))
  var mended: List<Mended> = [Mended { count: values[0] }]
  var before = values[0]  // What the counter read at the row before, or should have.
  var start = 0           // The earlier row that this one is checked against,
  var next = 0            // and the later one.
  var is_down = false     // The counter has fallen to 0, and hasn't counted since.
  for row in 1..values.size {
    invariant mended.size == row and 0 <= start < row
    invariant every done in 1..row { is_step_credited(mended, readings, checkpoint, done) }
    invariant if never_falls_or_jumps(readings, checkpoint) {
      values[start] <= before == values[row - 1]
        and not is_down
        and every done in 0..row { is_as_read(mended[done], readings[done], checkpoint) }
    }

    // A counter that drops out may read 0 for many rows, so look past those.
    if values[row] > 0 or values[row - 1] > 0 { start = row - 1 }
    next = max(next, row + 1)
    while values[row] == 0 and values.get(next) == 0 { next += 1 }

    var value = values[row], fault: Fault? = none, fall: Int? = none
    if values.get(next) is some(after)
        and is_misread(before, value, after)
        and not is_before_dropout(values, row) {
      fall = if value > after { value - after } else { before - value }

      // All of a dropout's zeros go on one line, so that no rounding is carried from row to row.
      base = if start == row - 1 { before } else { values[start] }
      began = readings[start].time
      share =
        (after - base).mul_div(readings[row].time - began, readings[next].time - began, :half_up)
      value = base + (share else panic("times rise"))
      fault = :misread
    } else if value < before {
      fault = if is_restart(before, value) { :restarted } else { :fell_back }
    } else if before != values[row - 1] {
      fault = :after_misread
    }

    // The reading before may have been right after all, if this one is out of line with it.
    is_doubtful = fault == :misread
      or (values.get(next) is some(after) and is_misread(values[row - 1], value, after))
      or (values[row] == 0 and may_have_resumed(log, values, start, next))
    var trucks = trucks_between(before, value)
    if is_jump(trucks, readings[row].time - readings[row - 1].time) {
      trucks = 0
      fault = :jumped
    }

    count = mended[row - 1].count + trucks
    assumed = mended[row - 1].assumed + if value < before or is_down { trucks } else { 0 }

    // Even if its zeros are replaced, the counter may have counted nothing while it read 0.
    is_interrupted =
      value < before or fault == :jumped or is_down or (values[row] == 0 and value > 0)
    mended.push(Mended {
      count,
      fault,
      is_suspect: is_doubtful,
      is_interrupted,
      assumed,
      possible_loss: fall,
    })

    is_down = value == 0 and (is_down or values[row - 1] > 0)
    before = value
  }

  mended
}

pub spec fn is_as_read(mended: Mended, reading: Reading, checkpoint: Checkpoint) -> Bool {
  mended == Mended { count: reading.counts.at(checkpoint) }
}

pub spec fn is_step_credited(
  mended: [Mended],
  readings: [Reading],
  checkpoint: Checkpoint,
  row: Int,
) -> Bool {
  if not (0 < row < min(mended.size, readings.size)) { return false }
  (before, now) = (readings[row - 1].counts.at(checkpoint), readings[row].counts.at(checkpoint))
  trucks = mended[row].count - mended[row - 1].count
  match mended[row].fault {
    none => trucks == now - before
    some(:restarted | :fell_back) => trucks <= max(now, 0)
    some(:jumped) => trucks == 0
    some(:misread | :after_misread) => true
  }
}

// A misreading is out of line with its neighbors, which agree with each other.
fn is_misread(before: Int, value: Int, after: Int) -> Bool {
  before <= after and not (before <= value <= after)
}

// A counter's first count above 0 looks out of line if zeros follow it. But if there are several,
// and it then carries on from that count, it's the zeros that are wrong.
fn is_before_dropout(values: [Int], row: Int) -> Bool {
  later = values[row + 1..]
  values[row] > 0
    and later.find_where(value => value > 0) is some(zeros)
    and zeros >= 2
    and later[zeros] >= values[row]
}

// After the zeros between these rows, the counter reads at least half of what it did, and that's
// counted as trucks. If it really came back from a saved total, those false trucks would cancel the
// ones that it missed, and no error would be measured.
fn may_have_resumed(log: Log, values: [Int], start: Int, next: Int) -> Bool {
  after = values.get(next) else return false
  values[start] > 0
    and not is_restart(values[start], after)
    and not is_jump(after, log.readings[next].time - log.readings[next - 1].time)
}

// A counter that falls more than halfway is taken to have started again from 0.
fn is_restart(before: Int, value: Int) -> Bool { 0 <= value < before - value }

fn is_jump(trucks: Int, seconds: Int) -> Bool { trucks > max_sudden_trucks and trucks > seconds }

fn trucks_between(before: Int, value: Int) -> Int {
  claim result >= 0

  if value >= before { value - before } else if is_restart(before, value) { value } else { 0 }
}
