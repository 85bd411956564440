// The terms in which `surely_there` is proved.
part of evidence

spec fn is_earlier_basis(sightings: [Sighting], basis: Int, at: Int) -> Bool {
  0 <= basis <= at < sightings.size
    and not sightings[basis].is_suspect
    and every later in basis + 1..=at { not sightings[later].follows_loss }
}

spec fn error_from(sightings: [Sighting], basis: Int, at: Int) -> Int {
  if not (0 <= basis <= at < sightings.size) { return 0 }
  max(sightings[basis].queue, 0) + sightings[at].assumed - sightings[basis].assumed
}

// `error` is the tightest bound that any basis of this sighting gives.
spec fn is_most_error(error: Int, sightings: [Sighting], at: Int) -> Bool {
  (any basis in 0..sightings.size {
    is_earlier_basis(sightings, basis, at) and error == error_from(sightings, basis, at)
  })
    and every basis in 0..sightings.size {
      if is_earlier_basis(sightings, basis, at) { error <= error_from(sightings, basis, at) }
    }
}

spec fn is_discounted(least: Int, sightings: [Sighting], at: Int) -> Bool {
  0 <= at < sightings.size
    and if sightings[at].is_suspect {
      least == 0
    } else {
      is_most_error(sightings[at].queue - least, sightings, at)
    }
}
