import ./capacity
import ./checkpoints { Checkpoint }
import ./logs { Step, curves_of, one_each, pauses_for, rows_as_counted, true_counts }

fn verdicts(
  rows: [Text],
  places: Queues = one_each,
  pauses: [Int] = [],
) -> List<(Int, Int, Verdict)> {
  periods(curves_of(rows, pauses), places)
    .map(period => (Int(period.from), Int(period.to), period.verdict))
}

const moving_jam: List<Text> = [
  "0,0,0,yes", "9,3,3,", "12,6,5,", "12,9,6,", "12,12,8,", "12,12,10,", "12,12,12,yes",
]

test "the bottleneck moves with the queue" {
  expect verdicts(moving_jam)
    == [(0, 1, :flowing), (1, 3, :held_by(:booth)), (3, 5, :held_by(:bay)), (5, 6, :flowing)]
}

test "capacity is the slope while a checkpoint is the bottleneck" {
  jam = curves_of(moving_jam)
  found = periods(jam, one_each)
  expect capacity.average(jam, found, :booth) == 18.0 and capacity.average(jam, found, :bay) == 12.0
  expect capacity.average(jam, found[..2], :bay) is none
}

test "with trucks waiting for both, the one with more is named, and the bay on a tie" {
  expect verdicts(["0,0,0,yes", "30,2,0,", "30,4,1,"])[1] == (1, 2, :held_by(:booth))
  expect verdicts(["0,0,0,yes", "11,5,0,", "15,10,5,"])[1] == (1, 2, :held_by(:booth))
  expect verdicts(["0,0,0,yes", "11,5,0,", "14,10,5,"])[1] == (1, 2, :held_by(:bay))
}

test "a queue that may be a counter's error doesn't compete, however long it is" {
  // The first has a gate that counts 60 too many, and the second a bay that counts 60 too few.
  at_booth: List<Text> = ["0,0,0,yes", "60,10,7,", "70,20,17,", "160,100,100,yes"]
  at_bay: List<Text> = ["0,0,0,yes", "53,50,0,", "63,60,4,", "100,100,40,yes"]
  expect verdicts(at_booth)[1] == (1, 2, :held_by(:bay))
  expect verdicts(at_bay)[1] == (1, 2, :held_by(:booth))
}

test "trucks that are being served aren't waiting" {
  rows: List<Text> = ["0,0,0,yes", "5,2,1,", "9,6,5,"]
  expect verdicts(rows, Queues { booth: 3, bay: 1 }) == [(0, 2, :flowing)]
  expect verdicts(rows, Queues { booth: 2, bay: 1 })[1] == (1, 2, :held_by(:booth))
}

test "a counter that sticks or dies doesn't get a checkpoint blamed" {
  stuck: List<Text> = ["0,0,0,yes", "10,0,10,", "20,0,20,", "30,10,30,", "40,20,40,yes"]
  dead: List<Text> = ["0,0,0,yes", "10,0,2,", "20,0,9,", "30,0,20,", "40,0,40,yes"]
  expect verdicts(each(stuck, dead)) == [(0, 1, :flowing), (1, 3, :unclear), (3, 4, :flowing)]
}

// One counter misses trucks and another counts some twice, at any moments.
data Mishaps { step: Step, missed: u8, doubled: logs.Trucks }

test "trucks really were waiting, whenever the counters drifted" (
  mishaps: List<Mishaps>,
  misses: Checkpoint,
  doubles: Checkpoint,
) {
  truth = true_counts(mishaps.map(mishap => mishap.step))
  var rows = List<Text>(), missed = 0, doubled = 0
  for row, counts in truth {
    if mishaps.get(row - 1) is some(mishap) {
      missed += min(Int(mishap.missed), counts.at(misses) - truth[row - 1].at(misses))
      if doubles != misses { doubled += mishap.doubled }
    }

    shown = Checkpoint.all.map(
      at => counts.at(at)
        - (if at == misses { missed } else { 0 })
        + (if at == doubles { doubled } else { 0 })
    )
    is_empty = row == 0 or row == truth.size - 1 or mishaps[row - 1].step.clears
    rows.push("{shown[0]},{shown[1]},{shown[2]},{is_empty}")
  }

  for period in periods(curves_of(rows, pauses_for(truth)), one_each) {
    for counts in truth[period.from..=period.to] {
      if period.verdict == :held_by(:booth) { expect counts.gate - counts.booth > 1 }
      if period.verdict == :held_by(:bay) { expect counts.booth - counts.bay > 1 }
    }
  }
}

test "a count that was only estimated doesn't get a checkpoint blamed" {
  // Every truck passes straight through, in a rush at the start, while one counter reads 0.
  booth_out: List<Text> = ["0,50,0,yes", "30,0,30,", "30,0,30,", "30,80,30,yes"]
  bay_out: List<Text> = ["0,0,50,yes", "30,30,0,", "30,30,0,", "30,30,80,yes"]
  expect verdicts(each(booth_out, bay_out))[1] == (1, 2, :unclear)
}

// An error in one truck of 21 is at most one in 20 of what the gate shows, even if it's the gate's.
type Rarity = Int where 21 <= it <= 60

test "slight drift blames nobody in a yard with no queue, wherever it's marked empty" (
  before: List<u8>,
  after: List<u8>,
  faulty: Checkpoint,
  does_miss: Bool,
  one_in: Rarity,
) {
  var rows = List<Text>(), trucks = 0
  for row, arrivals in before + [100] + after + [100] {
    trucks += arrivals
    miscounted = (if does_miss { -1 } else { 1 }) * (trucks / one_in)
    shown = Checkpoint.all.map(at => if at == faulty { trucks + miscounted } else { trucks })
    rows.push("{shown[0]},{shown[1]},{shown[2]},{row == before.size}")
  }

  expect verdicts(rows).all(((_, _, verdict)) => verdict is :unclear | :flowing)
}

test "a queue within the allowance doesn't compete" {
  // The booth has 2 and then 30 waiting, and the bay 3 and 4. At first, 2 could be drift.
  expect verdicts(["0,0,0,yes", "40,37,33,", "70,39,34,"])[1] == (1, 2, :held_by(:bay))
  expect verdicts(["0,0,0,yes", "39,36,32,", "70,39,34,"])[1] == (1, 2, :held_by(:booth))
}

test "the allowance is set against the corrected counts, where the booth's is held back" {
  expect verdicts(["0,0,0,yes", "100,120,94,", "110,130,104,"])[1] == (1, 2, :unclear)
  expect verdicts(["0,0,0,yes", "100,120,93,", "110,130,103,"])[1] == (1, 2, :held_by(:bay))
}

test "there's no allowance between two empty times" {
  rows: List<Text> = [
    "0,0,0,yes", "500,498,498,", "600,598,598,", "999,999,999,yes", "999,999,999,",
  ]
  expect verdicts(rows)[1] == (1, 2, :held_by(:booth))
}

// The claims leave open how much measured drift is allowed for. With good counters it has to be
// none, so here every verdict follows from the true counts.
test "with good counters, each verdict is the one that the true queues call for" (
  steps: List<Step>,
  start: u8,
  is_closed: Bool,
  booth_places: logs.Trucks,
  bay_places: logs.Trucks,
) {
  // The log opens partway through the day, and may go on past the last time that it's marked empty.
  places = Queues { booth: booth_places / 4, bay: bay_places / 4 }
  day = true_counts(steps + [Step { gate: 0, booth: 0, bay: 0, clears: true }] + steps)
  truth = day[min(Int(start), steps.size)..]
  middle = truth.size - steps.size - 2
  marks: List<Int> = if is_closed { [middle, truth.size - 1] } else { [middle] }
  rows = List.filled_by(truth.size, row => {
    "{truth[row].gate},{truth[row].booth},{truth[row].bay},{marks.has(row)}"
  })

  allowances = List.filled_by(truth.size, row => {
    if is_closed and row >= middle { 0 } else { (truth[row].gate - truth[middle].gate).abs() / 20 }
  })

  booth = truth.map(counts => counts.gate - counts.booth - places.booth)
  bay = truth.map(counts => counts.booth - counts.bay - places.bay)

  for (from, to, verdict) in verdicts(rows, places, pauses_for(truth)) {
    for row in from..to {
      ends = [row, row + 1]
      at_booth = ends.all(end => booth[end] > allowances[end])
      at_bay = ends.all(end => bay[end] > allowances[end])
      expected: Verdict = if at_booth
          and not (at_bay and ends.sum(end => bay[end] - booth[end]) >= 0) {
        :held_by(:booth)
      } else if at_bay {
        :held_by(:bay)
      } else if ends.all(end => booth[end] > 0) or ends.all(end => bay[end] > 0) {
        :unclear
      } else {
        :flowing
      }

      expect verdict == expected
    }
  }
}

// Whatever all three counters count between two readings, in a log where none of them falls.
test "the booth is only named for trucks beyond those that the bay is listed as held back by" (
  counted: List<Step>,
) {
  yard = curves_of(["0,0,0,yes", "0,0,0,"] + rows_as_counted(counted))
  for period in periods(yard, one_each) {
    if period.verdict != :held_by(:booth) { continue }
    for row in period.from..=period.to {
      held_back = -yard.points[..=row]
        .flat_map(point => point.corrections)
        .filter(each => each.checkpoint is :bay and each.reason is :held_back | :released)
        .sum(each => each.trucks)
      expect yard.points[row].counts.queue(:booth) - held_back > 1
    }
  }
}

test "the trucks that the bay is held back by come off the booth's queue before the allowance" {
  // The booth has 9 waiting, 5 may be drift, and the bay is held back by 4 or 3.
  (bay, expected) = each((94, Verdict.unclear), (93, Verdict.held_by(:booth)))
  expect verdicts(["0,0,0,yes", "100,90,{bay},", "100,90,{bay},"])[1] == (1, 2, expected)
}

test "the trucks that the bay is held back by aren't added to the measured drift" {
  // The gate adds 5 trucks. The booth has 6 waiting as read, and 5 once that drift is spread. The
  // bay is held back by 4 or 5.
  (bay, expected) = each((17, Verdict.held_by(:booth)), (18, Verdict.unclear))
  busy = "20,13,{bay},"
  expect verdicts(["0,0,0,yes", busy, busy, "105,100,100,yes"])[1] == (1, 2, expected)
}
