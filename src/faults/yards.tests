// Helps this folder's tests compare the verdicts with the true queues, in yards whose counters go
// wrong.
import ../bottleneck { Verdict }
import ../checkpoints { Checkpoint, Counts, Queues, Stop }
import ../logs { OpenDay, curves_of, pauses_for }

// Returns the verdict on the time from each reading to the next.
pub fn verdicts(rows: [Text], places: Int, pauses: [Int] = []) -> List<Verdict> {
  periods = bottleneck.periods(curves_of(rows, pauses), Queues { booth: places, bay: places })
  periods.flat_map(period => List.filled(period.to - period.from, period.verdict))
}

// The fewest trucks that were really at a stop, at this reading and the next.
pub fn true_queue(truth: [Counts], row: Int, stop: Stop) -> Int {
  min(truth[row].queue(stop), truth[row + 1].queue(stop))
}

pub fn expect_no_false_blame(found: [Verdict], truth: [Counts]) {
  for row, verdict in found {
    if verdict is :held_by(stop) { expect true_queue(truth, row, stop) > 1 }
  }
}

// Where the counters start. The nearer they are to 0, the more one fault looks like another.
pub table Origin | count: Int {
  zero           | 0
  low            | 7
  high           | 1_000_000
}

// If `is_closed`, the log goes on until the yard is empty again.
pub fn readings_of(day: OpenDay, is_closed: Bool, origin: Origin) -> (List<Counts>, List<Int>) {
  start = origin.count
  var truth = day.true_counts()
    .map(at => Counts { gate: start + at.gate, booth: start + at.booth, bay: start + at.bay })

  if not is_closed { return (truth, [day.empty_row()]) }
  gate = truth[truth.size - 1].gate
  truth.push(Counts { gate, booth: gate, bay: gate })
  (truth, [day.empty_row(), truth.size - 1])
}

// Returns the verdicts when one counter shows these `values` in place of the truth.
pub fn verdicts_with(
  truth: [Counts],
  marks: [Int],
  faulty: Checkpoint,
  values: [Int],
) -> List<Verdict> {
  rows = List.filled_by(truth.size, row => {
    shown = Checkpoint.all.map(at => if at == faulty { values[row] } else { truth[row].at(at) })
    "{shown[0]},{shown[1]},{shown[2]},{marks.has(row)}"
  })

  verdicts(rows, 1, pauses_for(truth))
}
