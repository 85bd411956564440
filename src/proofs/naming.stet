// What follows from the rule for who may be named, in any periods that keep it, bridged or not.
part of bottleneck

// A period's last reading counts too, since its last step ends there.
pub proof fn named_only_where_sure(points: [Point], among: [Period], places: Queues, row: Int) {
  require every period in among {
    period.from < period.to and is_blame_deserved(points, period, places)
  }

  claim every period in among {
    if period.verdict is :held_by(stop) and period.from <= row <= period.to {
      is_sure(points, row, stop, places)
    }
  }
}

// The harm that the rule is there to prevent, in terms of the counts alone. A checkpoint is never
// named unless it has more trucks than places, not counting any that the bay has counted out.
pub proof fn nobody_idle_is_named(curves: Curves, period: Period, places: Queues, row: Int) {
  require period.from < period.to, is_blame_deserved(curves.points, period, places)
  require period.from <= row <= period.to < curves.points.size
  claim {
    point = curves.points[row]
    at_booth = point.counts.gate - point.counts.booth
    match period.verdict {
      :held_by(:booth) => at_booth >= at_booth - point.bay_held_back > places.booth
      :held_by(:bay) => point.counts.booth - point.counts.bay > places.bay
      :unclear | :flowing => true
    }
  }
}
