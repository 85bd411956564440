import ./findings
import ./logs { curves_of, one_each }

// Returns the booth's rate in each of its periods, when it passes these trucks from a long queue.
fn booth_rates(steps: [Int]) -> List<F64> {
  var rows: List<Text> = ["0,0,0,yes", "999,0,0,"], passed = 0
  for step in steps {
    passed += step
    rows.push("999,{passed},{passed},")
  }

  jam = curves_of(rows, [999])
  periods = findings.periods_of(jam, one_each)
  periods.filter_map(period => average(jam, [period], :booth))
}

test "a period is split where the capacity changes" {
  expect booth_rates([4, 4, 4, 4, 10, 10, 10, 10]) == [24.0, 60.0]
  expect booth_rates([10, 10, 10, 0, 0, 0, 10, 10, 10]) == [60.0, 0.0, 60.0]
}

test "ordinary unevenness doesn't split a period" {
  expect booth_rates([7, 9, 6, 10, 8, 9, 7, 8]) == [48.0]
}

test "a curve has to stray by more than 3 trucks, and more than the root of those passed" {
  expect booth_rates([0, 6]) == [18.0]
  expect booth_rates([0, 7]) == [0.0, 42.0]
  expect booth_rates([40, 60]) == [300.0]
  expect booth_rates([39, 61]) == [234.0, 366.0]
}

test "the bay's period is split by its own curve, and one with no bottleneck isn't split" {
  jam = curves_of([
    "0,0,0,yes", "0,0,0,", "99,99,99,", "199,199,99,", "199,199,101,", "199,199,141,",
  ])
  expect changes(jam, bottleneck.periods(jam, one_each)) == Set.of([4])
}

test "each part of a split period is looked at again" {
  expect booth_rates([0, 0, 20, 20, 99, 99]) == [0.0, 120.0, 594.0]
  expect booth_rates([99, 99, 20, 20, 0, 0]) == [594.0, 120.0, 0.0]
}

test "a steady rate that's read at uneven times doesn't split a period" {
  jam = curves_of(["0,0,0,yes", "999,0,0,", "999,10,10,", "999,110,110,"], [999, 60, 600])
  expect changes(jam, bottleneck.periods(jam, one_each)).is_empty()
}

test "a queue that lasts three weeks is split at every opening and closing" {
  // The booth is shut for 12 hours, and then passes 60 trucks an hour for 12.
  rows = List.filled_by(43, half_day => {
    passed = 720 * (half_day / 2)
    "20000,{passed},{passed},"
  })

  jam = curves_of(["0,0,0,yes"] + rows, List.filled(43, 43_200))
  expect changes(jam, bottleneck.periods(jam, one_each)).size == 41
}

// The trucks that pass at each reading of a cycle, which is repeated.
data Routine { first: u8, rest: List<u8>, repeats: u8 }

test "no period is left whose curve strays from a straight line" (routine: Routine) {
  cycle = [routine.first] + routine.rest.first_items(5)
  var passed: List<Int> = [0]
  for _ in 0..=routine.repeats % 40 {
    for trucks in cycle { passed.push(passed[passed.size - 1] + 10 * Int(trucks)) }
  }

  rows = ["0,0,0,yes"] + passed.map(count => "9999999,{count},{count},")
  jam = curves_of(rows, [9_999_999] + List.filled(passed.size, 3600))
  periods = findings.periods_of(jam, one_each)
  for period in periods {
    if period.verdict != :held_by(:booth) { continue }
    counts = passed[period.from - 1..period.to]
    (steps, trucks) = (counts.size - 1, counts[counts.size - 1] - counts[0])
    for step, count in counts {
      // This is the distance from the line, multiplied by `steps` to keep it whole.
      strays = ((count - counts[0]) * steps - trucks * step).abs()
      expect strays * strays <= max(trucks, 9) * steps * steps
    }
  }
}
