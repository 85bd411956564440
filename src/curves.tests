import ./logs { OpenDay, Step, WildLog, log_of, pauses_for, true_counts }

fn listing(rows: [Text]) -> List<Text> {
  correct(log_of(rows)).points.map(point => point.corrections.map(each => each.text()).join("; "))
}

test "a checkpoint that's ahead is held back until the one before it catches up" {
  expect listing(["0,0,0,yes", "3,5,4,", "9,6,5,"]) == [
    "",
    "booth -2 (ahead, held back); bay -1 (ahead, held back)",
    "booth +2 (no longer ahead); bay +1 (no longer ahead)",
  ]
}

test "each correction has its reason" {
  expect listing(["90,0,0,yes", "100,9,10,", "10,18,999,", "20,27,30,yes"]) == [
    "gate -90 (starting value)",
    "booth +1 (drift)",
    "gate +100 (counter restarted); booth +1 (drift); bay -979 (misread)",
    "booth +1 (drift); bay +979 (end of misreading)",
  ]
  expect listing(["0,0,0,yes", "9,9,9,", "9,9,9,", "9,9,7,"])[3] == "bay +2 (counter fell back)"
}

test "good counters are left alone, wherever they start" (steps: List<Step>, starts: [u32; 3]) {
  truth = true_counts(steps)
  rows = truth.map(
    at => "{at.gate + starts[0]},{at.booth + starts[1]},{at.bay + starts[2]},{at.gate == at.bay}"
  )
  points = correct(log_of(rows, pauses_for(truth))).points
  expect points.map(point => point.counts) == truth
  expect points[1..].all(point => point.corrections.is_empty())
}

test "good counters are left alone, even with trucks in the yard at each end of the log" (
  day: OpenDay,
) {
  points = correct(log_of(day.rows(), pauses_for(day.true_counts()))).points
  expect points.map(point => point.counts) == day.true_counts()
  expect points.all(point => point.corrections.is_empty())
}

test "whatever the counters do, the listed corrections lead to the counts" (log: WildLog) {
  points = correct(log_of(log.rows())).points
  for checkpoint in Checkpoint.all {
    var total = 0
    for point in points {
      for correction in point.corrections {
        expect correction.trucks != 0
        if correction.checkpoint == checkpoint { total += correction.trucks }
      }

      expect point.reading.counts.at(checkpoint) + total == point.counts.at(checkpoint)
    }
  }
}
