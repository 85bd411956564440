// Splits the log into periods, by which checkpoint was holding things up.
import ./checkpoints { Queues, Stop }
import ./curves { Curves, Point }

pub type Verdict =
  | held_by(Stop)
  | unclear  // The curves show trucks waiting, but drift could account for them.
  | flowing

// Runs from one row to a later one.
pub data Period { from: Size, to: Size, verdict: Verdict }

// `places` is how many trucks can be at each stop with none of them waiting.
pub fn periods(curves: Curves, places: Queues) -> List<Period> {
  // The periods cover the log, with no gap or overlap.
  claim result.size > 0
    and result[0].from == 0
    and result[result.size - 1].to == curves.points.size - 1
  claim every index in 1..result.size { result[index - 1].to == result[index].from }
  claim every period in result { period.from < period.to < curves.points.size }

  // A checkpoint is only named while trucks wait for it, from a period's first reading to its last.
  claim every period in result {
    every row in period.from..period.to + 1 {
      counts = curves.points[row].counts
      (period.verdict != :held_by(:booth) or counts.gate - counts.booth > places.booth)
        and (period.verdict != :held_by(:bay) or counts.booth - counts.bay > places.bay)
    }
  }

  claim every period in result {
    every row in period.from..period.to {
      period.verdict == judge(curves.points[row], curves.points[row + 1], places)
    }
  }

  var found = List<Period>(), from = 0
  for row in 1..curves.points.size {
    invariant from < row and from == (found.last()?.to else 0)

    verdict = judge(curves.points[row - 1], curves.points[row], places)
    goes_on = curves.points.get(row + 1) is some(next)
      and judge(curves.points[row], next, places) == verdict
    if not goes_on {
      found.push(Period { from, to: row, verdict })
      from = row
    }
  }

  found
}

// Judges the time between two readings. The bay comes first: while trucks wait for it, a faster
// booth wouldn't get any of them out sooner.
fn judge(before: Point, after: Point, places: Queues) -> Verdict {
  // Some checkpoint is named whenever trucks are surely waiting for one.
  claim (result is :held_by(_)) == any stop: Stop {
    surely_waits(before, stop, places) and surely_waits(after, stop, places)
  }

  holds_bay = surely_waits(before, :bay, places) and surely_waits(after, :bay, places)
  holds_booth = surely_waits(before, :booth, places) and surely_waits(after, :booth, places)
  if holds_bay {
    :held_by(:bay)
  } else if holds_booth {
    :held_by(:booth)
  } else if Stop.all.any(stop => waits(before, stop, places) and waits(after, stop, places)) {
    :unclear
  } else {
    :flowing
  }
}

fn waits(point: Point, stop: Stop, places: Queues) -> Bool {
  point.counts.queue(stop) > places.at(stop)
}

fn surely_waits(point: Point, stop: Stop, places: Queues) -> Bool {
  waits(point, stop, places) and point.least_queues.at(stop) > places.at(stop)
}

// The trucks an hour that passed a stop while it was the bottleneck, or none if it never was. It
// had work throughout, so that's its capacity.
pub fn capacity(curves: Curves, among: [Period], stop: Stop) -> F64? {
  var trucks = 0, seconds = 0
  for period in among {
    if period.verdict != :held_by(stop) { continue }
    trucks += curves.points[period.to].counts.at(stop.checkpoint)
      - curves.points[period.from].counts.at(stop.checkpoint)
    seconds += curves.elapsed(period.to) - curves.elapsed(period.from)
  }

  if seconds == 0 { none } else { F64(trucks) * 3600.0 / F64(seconds) }
}
