// The terms in which `surely_there` is proved.
part of evidence

spec fn is_earlier_basis(sightings: [Sighting], basis: Int, at: Int) -> Bool {
  0 <= basis <= at < sightings.size
    and not sightings[basis].is_doubtful
    and every later in basis + 1..=at { not sightings[later].follows_loss }
}

// `error` is the shortest queue at any basis of this sighting.
spec fn is_most_error(error: Int, sightings: [Sighting], at: Int) -> Bool {
  (any basis in 0..sightings.size {
    is_earlier_basis(sightings, basis, at) and error == max(sightings[basis].queue, 0)
  })
    and every basis in 0..sightings.size {
      if is_earlier_basis(sightings, basis, at) { error <= max(sightings[basis].queue, 0) }
    }
}

spec fn is_discounted(least: Int, sightings: [Sighting], at: Int) -> Bool {
  0 <= at < sightings.size
    and if sightings[at].is_doubtful {
      least == 0
    } else {
      is_most_error(sightings[at].queue - least, sightings, at)
    }
}
