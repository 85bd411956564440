// Mends the faults that show in one counter's own readings, where it goes backward or jumps.
part misreadings, proofs/mending

import ./checkpoints { Checkpoint }
import ./readings { Log, Reading }

// A step of more trucks than this is a jump, if it's also more than one a second.
const max_sudden_trucks = 500

pub type Fault = misread | after_misread | restarted | fell_back | jumped

pub data Mended {
  count: Int,
  fault: Fault? = none,      // Why the count didn't move as the reading did.
  is_suspect: Bool = false,  // The count is an estimate, or a reading that may be a misreading.

  // The counter fell, jumped or was down, so trucks may have passed uncounted since the reading
  // before.
  is_interrupted: Bool = false,

  // The trucks so far that were only counted on the assumption that it had started again from 0.
  assumed: Int = 0,

  // How far the readings fell, if this one is a misreading. The counter may have really fallen
  // instead, and would then be short by at least this many from here on.
  possible_loss: Int? = none,
}

// The counter restarted or fell back at this reading, or jumped, which is judged as a fall. A
// misreading doesn't count.
pub fn Mended.fell(self) -> Bool { @fault is some(:restarted | :fell_back | :jumped) }

pub spec fn never_falls_or_jumps(readings: [Reading], checkpoint: Checkpoint) -> Bool {
  every row in 1..readings.size {
    trucks = readings[row].counts.at(checkpoint) - readings[row - 1].counts.at(checkpoint)
    trucks >= 0 and is_believable(trucks, readings[row - 1], readings[row])
  }
}

// The owner's limit on one step: up to 500 trucks, or else up to one a second.
spec fn is_believable(trucks: Int, from: Reading, to: Reading) -> Bool {
  trucks <= 500 or trucks <= to.time - from.time
}

pub fn mend(log: Log, checkpoint: Checkpoint) -> List<Mended> {
  claim result.size == log.readings.size
  claim every row in 1..result.size { result[row - 1].count <= result[row].count }

  // Whatever the counter reads, no step counts more trucks than could have passed.
  claim every row in 1..result.size {
    trucks = result[row].count - result[row - 1].count
    is_believable(trucks, log.readings[row - 1], log.readings[row])
  }

  // A counter that never falls or jumps is left alone.
  claim if never_falls_or_jumps(log.readings, checkpoint) {
    every row, reading in log.readings { is_as_read(result[row], reading, checkpoint) }
  }

  claim every mended in result { mended.is_suspect or mended.fault != :misread }
  claim every mended in result {
    if mended.fault is some(:restarted | :fell_back | :jumped) { mended.is_interrupted }
  }

  // A step with no fault is counted as read, a fall is credited with no more than it reads, and a
  // jump with nothing.
  claim every row in 1..result.size { is_step_credited(result, log.readings, checkpoint, row) }

  checked = replace_misreadings(log.readings, checkpoint)
  var mended = count_steps(checked)

  // These claims already hold before the losses are noted, which keeps the proof quick.
  prove every each in mended { each.is_suspect or each.fault != :misread }
  prove every row in 1..mended.size { is_step_credited(mended, log.readings, checkpoint, row) }
  prove if never_falls_or_jumps(log.readings, checkpoint) {
    every row, reading in log.readings { is_as_read(mended[row], reading, checkpoint) }
  }

  note_losses(edit mended, checked)
  mended
}

pub spec fn is_as_read(mended: Mended, reading: Reading, checkpoint: Checkpoint) -> Bool {
  mended == Mended { count: reading.counts.at(checkpoint) }
}

pub spec fn is_step_credited(
  mended: [Mended],
  readings: [Reading],
  checkpoint: Checkpoint,
  row: Int,
) -> Bool {
  if not (0 < row < min(mended.size, readings.size)) { return false }
  (before, now) = (readings[row - 1].counts.at(checkpoint), readings[row].counts.at(checkpoint))
  trucks = mended[row].count - mended[row - 1].count
  match mended[row].fault {
    none => trucks == now - before
    some(:restarted | :fell_back) => trucks <= max(now, 0)
    some(:jumped) => trucks == 0
    some(:misread | :after_misread) => true
  }
}

// The trucks that are counted from one reading to the next, and why if that isn't as read.
data Step { trucks: Int, fault: Fault? }

// The second step in mending a counter, which adds up what each step counts.
fn count_steps(checked: [Checked]) -> List<Mended> {
  var mended = List<Mended>()
  mended.reserve(checked.size)
  mended.push(Mended { count: checked[0].value })
  for row in 1..checked.size {
    step = judge_step(checked[row - 1], checked[row])
    count = mended[row - 1].count + step.trucks
    mended.push(Mended { count, fault: step.fault, is_suspect: checked[row].is_suspect })
  }

  mended
}

fn judge_step(before: Checked, now: Checked) -> Step {
  trucks = trucks_between(before.value, now.value)
  if is_jump(trucks, now.time - before.time) { return Step { trucks: 0, fault: :jumped } }

  fault: Fault? = if now.is_replaced() {
    :misread
  } else if now.value < before.value {
    if is_restart(before.value, now.value) { :restarted } else { :fell_back }
  } else if before.is_replaced() {
    :after_misread
  } else {
    none
  }

  Step { trucks, fault }
}

// Records where the counts may be wrong because the counter lost trucks.
fn note_losses(edit mended: [Mended], checked: [Checked]) {
  proved require mended.size == checked.size
  claim has_same_counts(mended, old mended)
  claim every row in 1..mended.size { mended[row].is_interrupted or not mended[row].fell() }
  claim if only_rises(old mended, checked) { mended == old mended }

  var is_down = false  // The counter has fallen to 0, and hasn't counted since.
  for row in 1..checked.size {
    invariant if only_rises(old mended, checked) { mended == old mended and not is_down }

    (before, now) = (checked[row - 1], checked[row])

    // Even if its zeros are replaced, the counter may have counted nothing while it read 0.
    is_dropout = now.read == 0 and now.is_replaced()
    mended[row].is_interrupted = mended[row].fell() or is_down or is_dropout

    trucks = mended[row].count - mended[row - 1].count
    is_from_zero = mended[row].fault == :restarted or is_down
    mended[row].assumed = mended[row - 1].assumed + if is_from_zero { trucks } else { 0 }

    if now.is_replaced() { mended[row].possible_loss = fall_at(checked, row) }
    is_down = now.value == 0 and (is_down or before.read > 0)
  }
}

// The readings fall after a misreading that's too high, and before one that's too low.
fn fall_at(checked: [Checked], row: Int) -> Int {
  now = checked[row]
  if now.read > now.value {
    now.read - checked[row + 1].read
  } else {
    checked[row - 1].value - now.read
  }
}

// A counter that falls more than halfway is taken to have started again from 0.
fn is_restart(before: Int, value: Int) -> Bool { 0 <= value < before - value }

fn is_jump(trucks: Int, seconds: Int) -> Bool { trucks > max_sudden_trucks and trucks > seconds }

fn trucks_between(before: Int, value: Int) -> Int {
  claim result >= 0

  if value >= before { value - before } else if is_restart(before, value) { value } else { 0 }
}
