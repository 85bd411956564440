// The proof that no truck waited longer than the one that `longest_waits` picks.
part of gaps

spec fn is_within(most: Int, curves: Curves, trucks: Trucks, truck: Int) -> Bool {
  not (trucks.gone < truck <= trucks.last) or milliseconds_in_yard(curves, truck) <= most
}

spec fn ends_are_within(most: Int, curves: Curves, trucks: Trucks, counts: Counts) -> Bool {
  is_within(most, curves, trucks, counts.bay)
    and is_within(most, curves, trucks, counts.bay + 1)
    and is_within(most, curves, trucks, counts.gate)
    and is_within(most, curves, trucks, counts.gate + 1)
}

// The wait that the floats picked is a real one, and as long as `most` but for their rounding.
spec fn stands_for(longest: Wait?, most: Int, curves: Curves) -> Bool {
  opaque
  if longest is some(wait) {
    is_true_to_the_curves(wait, curves) and wait.seconds() > 0.0 and covers(wait.seconds(), most)
  } else {
    covers(0.0, most)
  }
}

spec fn covers(seconds: F64, milliseconds: Int) -> Bool {
  0 <= milliseconds <= 400_000_000_000_000
    and 0.0 <= seconds <= 1e12
    and F64(milliseconds) <= 1000.0 * seconds + 5.0
}

// Each window's trucks begin and end no earlier than those of the windows before it.
spec fn rise(trucks: [Trucks], curves: Curves) -> Bool {
  every at, window in trucks {
    0 <= window.gone
      and window.last <= curves.points[curves.points.size - 1].counts.gate
      and every earlier in 0..at {
        trucks[earlier].gone <= window.gone and trucks[earlier].last <= window.last
      }
  }
}

proof fn counts_rise(curves: Curves, from: Int, to: Int) {
  require 0 <= from <= to < curves.points.size
  claim none_fell(curves.points[from].counts, curves.points[to].counts)

  if from < to { counts_rise(curves, from, to - 1) }
}

proof fn windows_rise(curves: Curves, among: [Window], trucks: [Trucks]) {
  require every window in among { window.to < curves.points.size }
  require every at in 1..among.size { among[at - 1].to <= among[at].from }
  require trucks.size == among.size
    and every at, window in among { trucks[at] == trucks_of(curves, window) }
  claim rise(trucks, curves)
}

// The longest so far is a real wait, of one of the window's trucks.
spec fn is_fit(longest: Wait?, curves: Curves, trucks: Trucks) -> Bool {
  stands_for(longest, 0, curves)
    and if longest is some(wait) { trucks.gone < wait.truck <= trucks.last }
}

spec fn are_fit(longest: [Wait?], curves: Curves, trucks: [Trucks]) -> Bool {
  longest.size == trucks.size
    and every at in 0..trucks.size { is_fit(longest[at], curves, trucks[at]) }
}

spec fn outlasts(longest: Wait?, curves: Curves, trucks: Trucks, truck: Int) -> Bool {
  not (trucks.gone < truck <= trucks.last)
    or stands_for(longest, max(milliseconds_in_yard(curves, truck), 0), curves)
}

spec fn outlasts_ends(longest: Wait?, curves: Curves, trucks: Trucks, counts: Counts) -> Bool {
  outlasts(longest, curves, trucks, counts.bay)
    and outlasts(longest, curves, trucks, counts.bay + 1)
    and outlasts(longest, curves, trucks, counts.gate)
    and outlasts(longest, curves, trucks, counts.gate + 1)
}

// `now` outlasts this truck, and all that `before` did.
spec fn takes_in(now: Wait?, before: Wait?, curves: Curves, trucks: Trucks, truck: Int) -> Bool {
  outlasts(now, curves, trucks, truck) and every other: Int {
    if outlasts(before, curves, trucks, other) { outlasts(now, curves, trucks, other) }
  }
}

spec fn longer(longest: Wait?, wait: Wait) -> Wait? {
  if wait.seconds() > (longest?.seconds() else 0.0) { wait } else { longest }
}

proof fn the_longer_takes_in(longest: Wait?, wait: Wait, curves: Curves, trucks: Trucks) {
  require is_fit(longest, curves, trucks), is_true_to_the_curves(wait, curves)
  require trucks.gone < wait.truck <= trucks.last
  claim is_fit(longer(longest, wait), curves, trucks)
  claim takes_in(longer(longest, wait), longest, curves, trucks, wait.truck)

  prove every most: Int {
    if stands_for(longest, most, curves) { stands_for(longer(longest, wait), most, curves) }
  } by {
    if stands_for(longest, most, curves) { the_longer_stands(longest, wait, most, curves) }
  }
}

proof fn outlasting_the_ends_is_enough(longest: Wait?, curves: Curves, window: Window) {
  require window.to < curves.points.size, is_fit(longest, curves, trucks_of(curves, window))
  require every row in 0..curves.points.size {
    outlasts_ends(longest, curves, trucks_of(curves, window), curves.points[row].counts)
  }

  claim is_longest(longest, curves, window)

  prove every most: Int {
    if stands_for(longest, most, curves) { most <= length_of(longest, curves) + 9 }
  } by {
    if stands_for(longest, most, curves) { rounding_is_small(longest, most, curves) }
  }

  ends_are_enough(length_of(longest, curves) + 9, curves, window)
}

proof fn the_longer_stands(longest: Wait?, wait: Wait, most: Int, curves: Curves) {
  require stands_for(longest, most, curves), is_true_to_the_curves(wait, curves)
  claim stands_for(longer(longest, wait), most, curves)
  claim stands_for(longer(longest, wait), max(milliseconds_in_yard(curves, wait.truck), 0), curves)

  so_far = longest?.seconds() else 0.0
  covers_the_longer(
    so_far,
    most,
    wait,
    passes_at(curves, :gate, wait.truck),
    passes_at(curves, :bay, wait.truck),
  )
}

proof fn covers_the_longer(so_far: F64, most: Int, wait: Wait, entered: Int, left: Int) {
  require covers(so_far, most), is_about(wait.entered, entered), is_about(wait.left, left)
  claim covers(
    if wait.seconds() > so_far { wait.seconds() } else { so_far },
    max(most, left - entered),
  )

  // Either this wait is the new longest,
  prove if wait.seconds() > so_far { 1000.0 * so_far + 5.0 <= 1000.0 * wait.seconds() + 5.0 }

  // or the old one covers it too.
  prove if wait.seconds() <= so_far { F64(left - entered) <= 1000.0 * so_far + 5.0 }
}

proof fn rounding_is_small(longest: Wait?, most: Int, curves: Curves) {
  require stands_for(longest, most, curves)
  claim most <= length_of(longest, curves) + 9

  if longest is some(wait) {
    covers_little_more(
      most,
      wait,
      passes_at(curves, :gate, wait.truck),
      passes_at(curves, :bay, wait.truck),
    )
  }
}

proof fn covers_little_more(most: Int, wait: Wait, entered: Int, left: Int) {
  require covers(wait.seconds(), most), is_about(wait.entered, entered), is_about(wait.left, left)
  claim most <= left - entered + 9
}

// Along two straight pieces, the gap across only rises or only falls. Rounding may add 1.
proof fn gap_peaks_at_an_end(gate: Piece, bay: Piece, low: Int, truck: Int, high: Int) {
  require gate.trucks > 0, bay.trucks > 0, gate.length >= 0, bay.length >= 0
  require gate.count <= low, bay.count <= low, low <= truck <= high
  claim time_on(bay, truck) - time_on(gate, truck)
    <= max(time_on(bay, low) - time_on(gate, low), time_on(bay, high) - time_on(gate, high)) + 1

  slope = bay.length * gate.trucks - gate.length * bay.trucks
  end = if slope >= 0 { high } else { low }
  prove truck * slope <= end * slope
  rounds_down(gate, truck, bay.trucks)
  rounds_down(gate, end, bay.trucks)
  rounds_down(bay, truck, gate.trucks)
  rounds_down(bay, end, gate.trucks)
  scaling_keeps_order(
    time_on(bay, truck) - time_on(gate, truck),
    time_on(bay, end) - time_on(gate, end) + 2,
    gate.trucks * bay.trucks,
  )
}

proof fn rounds_down(piece: Piece, truck: Int, scale: Int) {
  require piece.trucks > 0, piece.length >= 0, piece.count <= truck, scale > 0
  claim (time_on(piece, truck) - piece.start) * piece.trucks * scale
    <= (truck - piece.count) * piece.length * scale
    < (time_on(piece, truck) - piece.start + 1) * piece.trucks * scale
}

proof fn ends_are_enough(most: Int, curves: Curves, window: Window) {
  require window.to < curves.points.size
  require every row in 0..curves.points.size {
    ends_are_within(most, curves, trucks_of(curves, window), curves.points[row].counts)
  }

  claim every truck in trucks_of(curves, window).gone + 1..=trucks_of(curves, window).last {
    milliseconds_in_yard(curves, truck) <= most + 1
  } by {
    lies_between_ends(most, curves, window, truck)
  }
}

proof fn lies_between_ends(most: Int, curves: Curves, window: Window, truck: Int) {
  require window.to < curves.points.size
  require every row in 0..curves.points.size {
    ends_are_within(most, curves, trucks_of(curves, window), curves.points[row].counts)
  }

  require trucks_of(curves, window).gone < truck <= trucks_of(curves, window).last
  claim milliseconds_in_yard(curves, truck) <= most + 1

  points = curves.points
  gate = points.find_where(point => point.counts.gate >= truck) else points.size
  bay = points.find_where(point => point.counts.bay >= truck) else points.size
  low = max(points[bay - 1].counts.bay, if gate == 0 { 0 } else { points[gate - 1].counts.gate })
    + 1
  high = if bay == points.size {
    points[gate].counts.gate
  } else {
    min(points[gate].counts.gate, points[bay].counts.bay)
  }

  trucks = trucks_of(curves, window)
  if window.from < bay {
    counts_rise(curves, window.from, bay - 1)
  } else {
    counts_rise(curves, bay, window.from)
  }

  counts_rise(curves, gate, window.to)
  prove trucks.gone <= points[bay - 1].counts.bay and points[gate].counts.gate <= trucks.last
  prove is_within(most, curves, trucks, low) and is_within(most, curves, trucks, high)
  passes_on_piece(curves, :gate, low, gate)
  passes_on_piece(curves, :gate, truck, gate)
  passes_on_piece(curves, :gate, high, gate)
  passes_on_piece(curves, :bay, low, bay)
  passes_on_piece(curves, :bay, truck, bay)
  passes_on_piece(curves, :bay, high, bay)
  gap_peaks_at_an_end(piece_at(curves, :gate, gate), piece_at(curves, :bay, bay), low, truck, high)
}
