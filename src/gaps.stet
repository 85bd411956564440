// Measures the gaps between the gate's curve and the bay's: up for a queue, and across for a wait.
import ./checkpoints { Checkpoint }
import ./curves { Curves, Point }

pub fn trucks_in_yard(point: Point) -> Int { point.counts.gate - point.counts.bay }

// Returns the first row with the most trucks in the yard, or none if it was always empty.
pub fn largest_queue(curves: Curves) -> Size? {
  claim (result is none) == curves.points.all(point => point.counts.gate == point.counts.bay)
  claim if result is some(row) {
    row < curves.points.size and every point in curves.points {
      point.counts.gate - point.counts.bay
        <= curves.points[row].counts.gate - curves.points[row].counts.bay
    }
  }

  var largest = 0
  for row, point in curves.points {
    if trucks_in_yard(point) > trucks_in_yard(curves.points[largest]) { largest = row }
  }

  if trucks_in_yard(curves.points[largest]) > 0 { largest } else { none }
}

// One truck's time from the gate until it's past the bay. Trucks are taken to keep their order.
pub data Wait {
  truck: Int,
  entered: F64,  // In seconds from the first reading, as is `left`.
  left: F64,
  is_cut_off: Bool,  // The truck was in the yard when the log began or ended.
}

pub fn Wait.seconds(self) -> F64 { @left - @entered }

// Returns none if no truck was seen to wait.
pub fn longest_wait(curves: Curves) -> Wait? {
  // Between two readings a curve is straight, so waits rise or fall steadily from one truck to the
  // next. The longest is therefore that of the first or last truck on some straight piece.
  var longest: Wait? = none
  for point in curves.points {
    counts = point.counts
    for truck in [counts.bay, counts.bay + 1, counts.gate, counts.gate + 1] {
      if not (1 <= truck <= curves.last().counts.gate) { continue }
      wait = wait_of(curves, truck)
      if wait.seconds() > (longest?.seconds() else 0.0) { longest = wait }
    }
  }

  longest
}

fn wait_of(curves: Curves, truck: Int) -> Wait {
  Wait {
    truck,
    entered: passing_time(curves, :gate, truck),
    left: passing_time(curves, :bay, truck),
    is_cut_off: truck <= curves.first().counts.gate or truck > curves.last().counts.bay,
  }
}

// When a curve reaches this truck, or the nearer end of the log if that's outside it.
fn passing_time(curves: Curves, checkpoint: Checkpoint, truck: Int) -> F64 {
  row = curves.points.partition_point(point => point.counts.at(checkpoint) < truck)
  if row == 0 { return 0.0 }
  if row == curves.points.size { return F64(curves.seconds()) }

  before = curves.points[row - 1]
  after = curves.points[row]
  trucks = after.counts.at(checkpoint) - before.counts.at(checkpoint)
  share = F64(truck - before.counts.at(checkpoint)) / F64(trucks)
  F64(curves.elapsed(row - 1)) + share * F64(after.reading.time - before.reading.time)
}
