// A booth counter that sticks, or runs on.
import ../logs { OpenDay, Trucks }
import ./yards { readings_of, verdicts, verdicts_with }

test "the booth isn't blamed for trucks that the bay has counted out" {
  // Nobody waits. The booth's counter sticks, and then catches up or counts on from where it was.
  stuck: List<Text> = ["0,0,0,yes", "10,10,10,", "20,10,20,", "30,10,30,"]
  expect verdicts(stuck + ["40,10,40,", "50,50,50,yes"], 1)
    == [:flowing, :flowing, :unclear, :unclear, :flowing]
  expect verdicts(stuck + ["45,25,45,", "65,45,65,"], 1)
    == [:flowing, :flowing, :unclear, :unclear, :unclear]
}

test "however the booth's counter keeps count, it isn't blamed for trucks that have left" (
  day: OpenDay,
  is_closed: Bool,
  counted: List<Trucks?>,
) {
  // Between two readings it counts any number, or else puts itself right if it's behind.
  (truth, marks) = readings_of(day, is_closed, :high)
  var values: List<Int> = [truth[0].booth]
  for row in 1..truth.size {
    values.push(
      if counted.get(row - 1) is some(some(trucks)) {
        values[row - 1] + trucks
      } else {
        max(values[row - 1], truth[row].booth)
      }
    )
  }

  for row, verdict in verdicts_with(truth, marks, :booth, values) {
    if verdict == :held_by(:booth) { expect truth[row..=row + 1].all(at => at.gate - at.bay > 1) }
  }
}
