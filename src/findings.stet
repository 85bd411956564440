// Works out what the report, the chart and the days show, so that they only have to set it out.
import ./bottleneck { Period }
import ./bridging { Minutes }
import ./capacity
import ./checkpoints { Queues, Stop }
import ./curves { Curves }
import ./doubts
import ./gaps { Wait }
import ./windows { Window }

pub data LargestQueue { row: Size, trucks: Int, is_doubtful: Bool }
pub data LongestWait { wait: Wait, is_doubtful: Bool }
pub data Headlines { queue: LargestQueue?, longest: LongestWait? }

// The trucks an hour that passed a stop while it was the bottleneck.
pub data Average { stop: Stop, per_hour: F64 }

pub data Findings {
  window: Window,
  headlines: Headlines,
  averages: List<Average>,
  periods: List<Period>,  // The ones to show, which are cut to the window.
  is_simplified: Bool,    // Bridging was asked for, whether or not it joined any.
}

// The whole log is judged and bridged before it's cut to the window. Bridging only changes the
// periods that are shown, and not the headlines or the averages.
pub fn of_window(curves: Curves, places: Queues, window: Window, bridge: Minutes = 0) -> Findings {
  periods = periods_of(curves, places)
  unbridged = window.cut(periods)
  is_simplified = bridge > 0
  Findings {
    window,
    headlines: headlines_of(curves, periods, places, [window])[0],
    averages: Stop.all.filter_map(stop => {
      Average { stop, per_hour: try capacity.average(curves, unbridged, stop) }
    }),
    periods: if is_simplified {
      window.cut(bridging.bridge(curves, periods, places, bridge))
    } else {
      unbridged
    },
    is_simplified,
  }
}

// The whole log's periods, before any bridging. This takes two passes, because a change of rate is
// looked for within a bottleneck's period, and then ends that period.
pub fn periods_of(curves: Curves, places: Queues) -> List<Period> {
  by_verdict = bottleneck.periods(curves, places)
  cuts = capacity.changes(curves, by_verdict)
  if cuts.is_empty() { by_verdict } else { bottleneck.periods(curves, places, cuts) }
}

// Returns the headlines of windows that follow each other. `periods` are the whole log's, since
// those decide what's doubtful.
pub fn headlines_of(
  curves: Curves,
  periods: [Period],
  places: Queues,
  among: [Window],
) -> List<Headlines> {
  waits = judged(gaps.longest_waits(curves, among), curves, periods, places)
  List.filled_by(among.size, at => Headlines {
    queue: gaps.largest_queue(curves, among[at]).map(row => LargestQueue {
      row,
      trucks: gaps.trucks_in_yard(curves.points[row]),
      is_doubtful: doubts.is_queue_doubtful(periods, row),
    }),
    longest: waits[at],
  })
}

// Finding the unclear seconds takes a pass over the log, so it's done once, and only for a wait.
fn judged(waits: [Wait?], curves: Curves, periods: [Period], places: Queues) -> List<LongestWait?> {
  if waits.all(wait => wait is none) { return List.filled(waits.size, none) }
  unclear = doubts.unclear_seconds(curves, periods, places)
  waits.map(longest => {
    wait = try longest
    LongestWait { wait, is_doubtful: doubts.is_wait_doubtful(curves, unclear, wait.truck) }
  })
}
