// Works out how many trucks were surely at a stop, given the faults of the counters on each side.
part proofs/sightings

import ./counter { Mended }

pub spec fn is_faultless(counts: [Mended]) -> Bool {
  every mended in counts { mended == Mended { count: mended.count } }
}

spec fn is_trusted(inward: [Mended], outward: [Mended], row: Int) -> Bool {
  0 <= row < min(inward.size, outward.size)
    and not inward[row].is_suspect
    and not outward[row].is_suspect
}

// The counter didn't fall at `step`, and `queue` is too short for a misreading `beside` it to have
// been a fall.
spec fn kept_count(step: Mended, beside: Mended, queue: Int) -> Bool {
  not step.is_interrupted
    and if beside.possible_loss is some(loss) { 2 * queue < loss } else { true }
}

// `basis` is a good reading between `row` and its nearest empty time, and no trucks that would add
// to the queue can have been lost between them.
spec fn is_basis(
  basis: Int,
  row: Int,
  shown: [Int],
  inward: [Mended],
  outward: [Mended],
  first_empty: Int,
  last_empty: Int,
) -> Bool {
  is_trusted(inward, outward, basis)
    and shown.size == inward.size == outward.size
    and if row < first_empty {
      0 <= row <= basis <= first_empty
        and every at in row..basis { kept_count(inward[at + 1], inward[at + 1], shown[at]) }
    } else {
      0 <= last_empty <= basis <= row < shown.size
        and every at in basis + 1..=row { kept_count(outward[at], outward[at - 1], shown[at]) }
    }
}

// The queue at `row` is wrong by no more than all of that at its basis, and the trucks that were
// assumed between the two.
spec fn growth(basis: Int, row: Int, shown: [Int], inward: [Mended], outward: [Mended]) -> Int {
  rows = min(shown.size, min(inward.size, outward.size))
  if not (0 <= basis < rows and 0 <= row < rows) { return 0 }
  assumed = if row < basis {
    outward[basis].assumed - outward[row].assumed
  } else {
    inward[row].assumed - inward[basis].assumed
  }

  shown[row] - max(shown[basis], 0) - assumed
}

// `shown` is each row's queue, less any measured drift. `inward` counts the trucks that come to the
// stop, and `outward` those that leave it.
pub fn least_queues(
  shown: [Int],
  inward: [Mended],
  outward: [Mended],
  first_empty: Int,
  last_empty: Int,
) -> List<Int> {
  proved require shown.size == inward.size == outward.size,
    0 <= first_empty <= last_empty < shown.size
  claim result.size == shown.size
  claim every row in 0..shown.size { is_trusted(inward, outward, row) or result[row] == 0 }
  claim every row in first_empty..=last_empty {
    if is_trusted(inward, outward, row) { result[row] == shown[row] }
  }

  // Outside the empty times, it's what the queue has grown from some basis, and none gives more.
  claim every row in 0..shown.size {
    if is_trusted(inward, outward, row) and not (first_empty <= row <= last_empty) {
      any basis in 0..shown.size {
        is_basis(basis, row, shown, inward, outward, first_empty, last_empty)
          and result[row] == growth(basis, row, shown, inward, outward)
      }
    }
  }

  claim every row in 0..shown.size {
    every basis in 0..shown.size {
      if is_trusted(inward, outward, row)
          and not (first_empty <= row <= last_empty)
          and is_basis(basis, row, shown, inward, outward, first_empty, last_empty) {
        result[row] >= growth(basis, row, shown, inward, outward)
      }
    }
  }

  // So without faults, nothing is taken off.
  claim if is_faultless(inward)
      and is_faultless(outward)
      and shown[first_empty] <= 0
      and shown[last_empty] <= 0 {
    every row in 0..shown.size { result[row] == shown[row] }
  }

  backward = List.filled_by(first_empty + 1, back => {
    row = first_empty - back
    Sighting {
      queue: shown[row],
      is_suspect: inward[row].is_suspect or outward[row].is_suspect,
      follows_loss: back > 0 and may_lose_after(row, shown, inward),
      assumed: outward[first_empty].assumed - outward[row].assumed,
    }
  })

  forward = List.filled_by(shown.size - last_empty, on => {
    row = last_empty + on
    Sighting {
      queue: shown[row],
      is_suspect: inward[row].is_suspect or outward[row].is_suspect,
      follows_loss: on > 0 and may_lose_before(row, shown, outward),
      assumed: inward[row].assumed - inward[last_empty].assumed,
    }
  })

  before = surely_there(backward)
  after = surely_there(forward)
  prove every back in 0..backward.size {
    every basis in 0..backward.size {
      if back > 0 {
        is_earlier_basis(backward, basis, back) == is_basis(
          first_empty - basis,
          first_empty - back,
          shown,
          inward,
          outward,
          first_empty,
          last_empty,
        )
      }
    }
  }

  prove every on in 0..forward.size {
    every basis in 0..forward.size {
      is_earlier_basis(forward, basis, on) == is_basis(
        last_empty + basis,
        last_empty + on,
        shown,
        inward,
        outward,
        first_empty,
        last_empty,
      )
    }
  }

  // These put what's known of the sightings in terms of rows, which keeps the proof quick.
  prove every row in 0..first_empty {
    every basis in row..=first_empty {
      growth(basis, row, shown, inward, outward)
        == shown[row] - error_from(backward, first_empty - basis, first_empty - row)
    }
  }

  prove every row in last_empty..shown.size {
    every basis in last_empty..=row {
      growth(basis, row, shown, inward, outward)
        == shown[row] - error_from(forward, basis - last_empty, row - last_empty)
    }
  }

  List.filled_by(shown.size, row => {
    if row < first_empty {
      before[first_empty - row]
    } else if row > last_empty {
      after[row - last_empty]
    } else if inward[row].is_suspect or outward[row].is_suspect {
      0
    } else {
      shown[row]
    }
  })
}

// If a misreading was really a fall, the trucks that it lost are in the queue just beyond it. So a
// much shorter queue rules that out. Asking for only half of them leaves room for drift.
fn could_hide_a_fall(queue: Int, beside: Mended) -> Bool {
  beside.possible_loss is some(loss) and 2 * queue >= loss
}

// Counting back from an empty time, it's trucks that weren't counted in that look like a queue.
fn may_lose_after(row: Int, shown: [Int], inward: [Mended]) -> Bool {
  inward[row + 1].is_interrupted or could_hide_a_fall(shown[row], inward[row + 1])
}

// Counting on from one, it's those that weren't counted out.
fn may_lose_before(row: Int, shown: [Int], outward: [Mended]) -> Bool {
  outward[row].is_interrupted or could_hide_a_fall(shown[row], outward[row - 1])
}

// The queue that one row shows.
data Sighting {
  queue: Int,
  is_suspect: Bool,  // A suspect count is no evidence of a queue on either side of it.
  follows_loss: Bool,  // Lost trucks may have been added to the queue since the sighting before.
  assumed: Int,  // The trucks that restarts have added to it since the empty time, perhaps wrongly.
}

// Goes away from an empty time, on a side where there's no other one to measure errors against. If
// that time's own count is suspect, or trucks are lost, the error is in every queue from then on.
// But no queue is below 0, so the error is at most any one that's been seen since, plus the trucks
// that were assumed after that.
fn surely_there(sightings: [Sighting]) -> List<Int> {
  claim result.size == sightings.size
    and every at, least in result { is_discounted(least, sightings, at) }

  var least = List<Int>(), most_error: Int? = none
  for at, sighting in sightings {
    invariant if most_error is some(error) {
      is_most_error(error, sightings, at - 1)
    } else {
      every basis in 0..at { not is_earlier_basis(sightings, basis, at - 1) }
    }

    if sighting.follows_loss { most_error = none }
    if most_error is some(error) {
      most_error = error + sighting.assumed - sightings[at - 1].assumed
    }

    if sighting.is_suspect {
      least.push(0)
      continue
    }

    seen = max(sighting.queue, 0)
    error = min(most_error else seen, seen)
    least.push(sighting.queue - error)
    most_error = error
  }

  least
}
