import ./checkpoints { Counts, Stop }
import ./logs { Ends, Pause, curves_of, one_each, row_of }

// A period as a test writes it: its first row, its last, and its verdict.
fn spans(periods: [Period]) -> List<(Int, Int, Verdict)> {
  periods.map(period => (Int(period.from), Int(period.to), period.verdict))
}

// The readings are ten minutes apart, unless `pauses` says otherwise.
fn bridged(
  rows: [Text],
  minutes: Minutes,
  cuts: [Int] = [],
  pauses: [Pause] = [],
) -> List<(Int, Int, Verdict)> {
  yard = curves_of(rows, pauses)
  spans(bridge(yard, bottleneck.periods(yard, one_each, Set.of(cuts)), one_each, minutes))
}

// The rows of a yard with good counters, and these trucks at the booth and at the bay.
fn with_queues(queues: [(Int, Int)]) -> List<Text> {
  List.filled_by(queues.size, row => {
    (booth, bay) = queues[row]
    gate = 50 * row
    row_of(Counts { gate, booth: gate - booth, bay: gate - booth - bay }, booth + bay == 0)
  })
}

test "an interruption has to be shorter than the minutes, to the second" {
  rows = with_queues([(0, 0), (5, 0), (5, 0), (0, 0)])
  expect bridged(rows, each(0, 10))
    == [(0, 1, :flowing), (1, 2, :held_by(:booth)), (2, 3, :flowing)]
  expect bridged(rows, 11) == [(0, 3, :flowing)]
  expect bridged(rows, 10, pauses: [600, 599]) == [(0, 3, :flowing)]
}

test "a period between different verdicts stays, and so do two parts with the same one" {
  moving = with_queues([(0, 0), (5, 0), (5, 4), (0, 4), (0, 0)])
  expect bridged(moving, 1440)
    == [(0, 1, :flowing), (1, 2, :held_by(:booth)), (2, 3, :held_by(:bay)), (3, 4, :flowing)]
  split = with_queues([(0, 0), (0, 5), (0, 5), (0, 5), (0, 0)])
  expect bridged(split, 1440, cuts: [2])
    == [(0, 1, :flowing), (1, 2, :held_by(:bay)), (2, 3, :held_by(:bay)), (3, 4, :flowing)]
}

test "a joined period may be an interruption itself, by its whole length" {
  rows = with_queues([(0, 0), (0, 5), (0, 5), (0, 5), (0, 5), (0, 0)])
  expect bridged(rows, 30, cuts: [2, 3])
    == [(0, 1, :flowing), (1, 4, :held_by(:bay)), (4, 5, :flowing)]
  expect bridged(rows, 31, cuts: [2, 3]) == [(0, 5, :flowing)]
}

// Ten-minute steps of a long queue, on each side of these two readings.
fn interrupted(long: (Int, Int), first: (Int, Int), second: (Int, Int)) -> List<Text> {
  with_queues([(0, 0), long, long, long, long, first, second, long, long, long, long, (0, 0)])
}

test "a checkpoint isn't named across a lull in which nobody waits for it" {
  (stop, long) = each((Stop.booth, (9, 0)), (Stop.bay, (0, 9)))
  expect bridged(interrupted(long, (1, 1), long), 25)[1..4]
    == [(1, 4, :held_by(stop)), (4, 6, :flowing), (6, 10, :held_by(stop))]
}

test "a checkpoint isn't named across a queue that may be a counter's error" {
  var rows = interrupted((9, 0), (9, 0), (9, 0))
  rows[5] = "9999,241,241,"
  expect bridged(rows, 25)[1..4]
    == [(1, 4, :held_by(:booth)), (4, 6, :unclear), (6, 10, :held_by(:booth))]
}

test "a checkpoint isn't named while the other has more trucks waiting, though a tie can be bridged" {
  expect bridged(interrupted((9, 2), (5, 5), (5, 6)), 25)[1..4]
    == [(1, 5, :held_by(:booth)), (5, 6, :held_by(:bay)), (6, 10, :held_by(:booth))]
  expect bridged(interrupted((2, 9), (5, 5), (6, 5)), 25)[1..4]
    == [(1, 5, :held_by(:bay)), (5, 6, :held_by(:booth)), (6, 10, :held_by(:bay))]

  tied = interrupted((9, 2), (5, 5), (5, 5))
  expect bridged(tied, 0)[2] == (5, 6, :held_by(:bay))
  expect bridged(tied, 25) == [(0, 1, :flowing), (1, 10, :held_by(:booth)), (10, 11, :flowing)]
}

test "a lull that can't be bridged can still be joined to the next" {
  rows = with_queues([(0, 0), (0, 9), (0, 9), (0, 9), (0, 1), (0, 9), (0, 9), (0, 0)])
  expect bridged(rows, 15) == [(0, 1, :flowing), (1, 3, :held_by(:bay)), (3, 7, :flowing)]
  expect bridged(rows, 21) == [(0, 7, :flowing)]
}

// Small queues make ties and lulls, and those after the last empty time soon become unclear.
type Few = Int where 0 <= it <= 4
type Brief = Int where 0 <= it <= 12
data Sighting { booth: Few, bay: Few, half_minutes: Few, is_cut: Bool }

fn queue_at(yard: Curves, row: Int, stop: Stop) -> Int {
  yard.points[row].counts.queue(stop) + yard.points[row + 1].counts.queue(stop)
}

fn model_is_fair(yard: Curves, period: Period) -> Bool {
  :held_by(named) = period.verdict else return true
  for row in period.from..period.to {
    sure = Stop.all.filter(stop => {
      [row, row + 1].all(at => bottleneck.surely_waits(yard, at, stop, one_each))
    })

    if not sure.has(named) { return false }
    if sure.any(stop => queue_at(yard, row, stop) > queue_at(yard, row, named)) { return false }
  }

  true
}

// Bridges the earliest interruption that it can, and then starts again from the top.
fn model(yard: Curves, periods: [Period], minutes: Int) -> List<Period> {
  for at in 1..periods.size - 1 {
    (before, middle, after) = (periods[at - 1], periods[at], periods[at + 1])
    seconds = yard.points[middle.to].reading.time - yard.points[middle.from].reading.time
    joined = Period { from: before.from, to: after.to, verdict: before.verdict }
    if seconds / 60 < minutes and before.verdict == after.verdict and model_is_fair(yard, joined) {
      return model(yard, periods[..at - 1] + [joined] + periods[at + 2..], minutes)
    }
  }

  copy periods
}

test "bridging matches a slow model, and any window of it is covered in order" (
  sightings: List<Sighting>,
  minutes: Brief,
  ends: Ends,
) {
  var rows: List<Text> = ["0,0,0,yes", "8,8,8,"], pauses: List<Pause> = [60], cuts = Set<Int>()
  for seen in sightings {
    gate = 8 * rows.size
    counts = Counts { gate, booth: gate - seen.booth, bay: gate - seen.booth - seen.bay }
    if seen.is_cut { cuts.add(rows.size) }
    rows.push(row_of(counts, counts.bay == gate))
    pauses.push(30 + 30 * seen.half_minutes)
  }

  yard = curves_of(rows, pauses)
  periods = bottleneck.periods(yard, one_each, cuts)
  found = bridge(yard, periods, one_each, minutes)
  expect found == model(yard, periods, minutes)

  window = ends.window_in(yard)
  var reached = window.from
  for period in window.cut(found) {
    expect reached == period.from < period.to
    reached = period.to
  }

  expect reached == window.to
}
