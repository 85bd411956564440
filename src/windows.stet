// The part of the log that's shown. It's only a choice of rows, so that the counts and the verdicts
// stay the whole log's.
import ./bottleneck { Period, covers }
import ./checkpoints { Checkpoint }
import ./curves { Correction, Curves, Point, listed, offset }

// Runs from one row to a later one, and includes both.
pub data Window { from: Size, to: Size } where from < to

pub fn whole(curves: Curves) -> Window {
  claim result.from == 0 and result.to == curves.points.size - 1

  Window { from: 0, to: curves.points.size - 1 }
}

// Each time moves to the first reading at or after it, or else to the last. Returns none if that
// leaves fewer than two readings.
pub fn between(curves: Curves, start: Int, end: Int) -> Window? {
  claim if result is some(window) {
    moves_to(curves, start, window.from) and moves_to(curves, end, window.to)
  }

  claim if result is none {
    every from in 0..curves.points.size {
      every to in from + 1..curves.points.size {
        not (moves_to(curves, start, from) and moves_to(curves, end, to))
      }
    }
  }

  (from, to) = (row_at(curves, start), row_at(curves, end))
  if from < to { Window { from, to } } else { none }
}

spec fn moves_to(curves: Curves, at: Int, row: Int) -> Bool {
  0 <= row < curves.points.size
    and (curves.points[row].reading.time >= at or row == curves.points.size - 1)
    and every earlier in 0..row { curves.points[earlier].reading.time < at }
}

fn row_at(curves: Curves, at: Int) -> Size {
  claim moves_to(curves, at, result)

  min(curves.points.partition_point(point => point.reading.time < at), curves.points.size - 1)
}

pub spec fn gate_at(curves: Curves, row: Int) -> Int {
  if 0 <= row < curves.points.size { curves.points[row].counts.gate } else { 0 }
}

pub fn Window.through_gate(self, curves: Curves) -> Int {
  claim result == gate_at(curves, @to) - gate_at(curves, @from)

  curves.points[@to].counts.gate - curves.points[@from].counts.gate
}

// Whether the window reaches into the time before the first empty time, or that after the last.
pub fn Window.starts_unmeasured(self, curves: Curves) -> Bool { @from < curves.first_empty }
pub fn Window.ends_unmeasured(self, curves: Curves) -> Bool { @to > curves.last_empty }

pub fn Window.has_unmeasured(self, curves: Curves) -> Bool {
  @starts_unmeasured(curves) or @ends_unmeasured(curves)
}

// `part` has the period's verdict, for just those of its steps that are in the window.
spec fn is_part_of(part: Period, period: Period, window: Window) -> Bool {
  part.verdict == period.verdict
    and part.from < part.to
    and part.from == max(period.from, window.from)
    and part.to == min(period.to, window.to)
}

spec fn covers_at_least(periods: [Period], to: Int) -> Bool {
  periods.last() is some(last) and last.to >= to and covers(periods, 0, last.to)
}

// Returns the parts of the periods that lie in the window.
pub fn Window.cut(self, periods: [Period]) -> List<Period> {
  // No verdict is changed or made up, and no period is split afresh.
  claim every part in result {
    any period in periods { is_part_of(part, period, self) }
  }

  // Nor is any left out.
  claim every period in periods {
    if max(period.from, @from) < min(period.to, @to) {
      any part in result { is_part_of(part, period, self) }
    }
  }

  // If the periods cover the log, the parts cover the window.
  claim if covers_at_least(periods, @to) { covers(result, @from, @to) }

  var parts = List<Period>()
  for at, period in periods {
    invariant if covers_at_least(periods, @to) {
      if at == 0 or periods[at - 1].to <= @from {
        parts.size == 0
      } else {
        covers(parts, @from, min(periods[at - 1].to, @to))
      }
    }

    part = Period { ..period, from: max(period.from, @from), to: min(period.to, @to) }
    if part.from < part.to { parts.push(part) }
  }

  parts
}

// The corrections to list at one of the window's rows.
pub fn Window.corrections(self, curves: Curves, row: Int) -> List<Correction> {
  require @from <= row <= @to < curves.points.size

  // Starting from none, they change each count's distance from its reading by just what's listed.
  claim every checkpoint: Checkpoint {
    before = if row == @from { 0 } else { offset(curves.points[row - 1], checkpoint) }
    offset(curves.points[row], checkpoint) == before + listed(result, checkpoint)
  }

  own = curves.points[row].corrections
  if row > @from or row == 0 { return own }
  before = curves.points[row - 1]
  brought_forward(before, :gate)
    + brought_forward(before, :booth)
    + brought_forward(before, :bay)
    + own
}

// A counter's corrections up to a point add up to how far its count is from its reading there.
fn brought_forward(point: Point, checkpoint: Checkpoint) -> List<Correction> {
  trucks = point.counts.at(checkpoint) - point.reading.counts.at(checkpoint)
  if trucks == 0 {
    []
  } else {
    [Correction { checkpoint, trucks, reason: :brought_forward }]
  }
}
