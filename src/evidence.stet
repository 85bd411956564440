// Works out how many trucks were surely at a stop, given the faults of the counters on each side.
import ./counter { Mended }

// `shown` is each row's queue, less any measured drift. `inward` counts the trucks that come to the
// stop, and `outward` those that leave it.
pub fn least_queues(
  shown: [Int],
  inward: [Mended],
  outward: [Mended],
  first_empty: Int,
  last_empty: Int,
) -> List<Int> {
  // Counting back from an empty time, it's trucks that weren't counted in that look like a queue.
  before = surely_there(List.filled_by(first_empty + 1, back => {
    row = first_empty - back
    Sighting {
      queue: shown[row],
      is_doubtful: inward[row].is_doubtful or outward[row].is_doubtful,
      follows_loss: back > 0 and inward[row + 1].may_have_lost_trucks(),
    }
  }))

  after = surely_there(List.filled_by(shown.size - last_empty, on => {
    row = last_empty + on
    Sighting {
      queue: shown[row],
      is_doubtful: inward[row].is_doubtful or outward[row].is_doubtful,
      follows_loss: on > 0 and outward[row].may_have_lost_trucks(),
    }
  }))

  List.filled_by(shown.size, row => {
    if row < first_empty {
      before[first_empty - row]
    } else if row > last_empty {
      after[row - last_empty]
    } else if inward[row].is_doubtful or outward[row].is_doubtful {
      0
    } else {
      shown[row]
    }
  })
}

// The queue that one row shows.
data Sighting {
  queue: Int,
  is_doubtful: Bool,   // A doubtful count is no evidence of a queue on either side of it.
  follows_loss: Bool,  // Lost trucks may have been added to the queue since the sighting before.
}

// Goes away from an empty time, on a side where there's no other one to measure errors against. If
// that time's own count is doubtful, or trucks are lost, the error is in every queue from then on.
// But no queue is below 0, so the error is at most the shortest one that's been seen since.
fn surely_there(sightings: [Sighting]) -> List<Int> {
  var least = List<Int>(), most_error: Int? = none
  for sighting in sightings {
    if sighting.follows_loss { most_error = none }
    if sighting.is_doubtful {
      least.push(0)
      continue
    }

    seen = max(sighting.queue, 0)
    error = min(most_error else seen, seen)
    least.push(sighting.queue - error)
    most_error = error
  }

  least
}
