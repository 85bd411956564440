// Mends the faults that show in one counter's own readings, where it goes backward.
import ./checkpoints { Checkpoint }
import ./readings { Log }

pub type Fault = misread | after_misread | restarted | fell_back

// `fault` says why the count didn't move as the reading did.
pub data Mended { count: Int, fault: Fault? = none }

pub fn mend(log: Log, checkpoint: Checkpoint) -> List<Mended> {
  claim result.size == log.readings.size
  claim every row in 1..result.size { result[row - 1].count <= result[row].count }

  readings = log.readings
  values = readings.map(reading => reading.counts.at(checkpoint))
  var mended: List<Mended> = [Mended { count: values[0] }]
  var before = values[0]  // What the counter read at the row before, or should have.
  var next = 0            // The later row that this one is checked against.
  for row in 1..values.size {
    // A counter that drops out may read 0 for many rows, so look past those.
    next = max(next, row + 1)
    while values[row] == 0 and values.get(next) == 0 { next += 1 }

    var value = values[row], fault: Fault? = none
    if values.get(next) is some(after) and is_misread(before, value, after) {
      start = readings[row - 1].time
      share =
        (after - before).mul_div(readings[row].time - start, readings[next].time - start, :half_up)
      value = before + (share else panic("times rise"))
      fault = :misread
    } else if value < before {
      fault = if is_restart(before, value) { :restarted } else { :fell_back }
    } else if before != values[row - 1] {
      fault = :after_misread
    }

    mended.push(Mended { count: mended[row - 1].count + trucks_between(before, value), fault })
    before = value
  }

  mended
}

// A misreading is out of line with its neighbors, which agree with each other.
fn is_misread(before: Int, value: Int, after: Int) -> Bool {
  before <= after and not (before <= value <= after)
}

// A counter that falls more than halfway is taken to have started again from 0.
fn is_restart(before: Int, value: Int) -> Bool { 0 <= value < before - value }

fn trucks_between(before: Int, value: Int) -> Int {
  claim result >= 0

  if value >= before { value - before } else if is_restart(before, value) { value } else { 0 }
}
