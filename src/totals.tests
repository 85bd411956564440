import ./logs { curves_of, one_each }

// In truck-minutes, for the booth, the bay and unclear.
fn minutes_of(rows: [Text], places: Queues = one_each) -> List<Int> {
  yard = curves_of(rows)
  total = waiting(yard, places, windows.whole(yard))
  [total.booth, total.bay, total.unclear].map(halves => Int(halves / 120))
}

test "trucks wait for half the time to each neighboring reading in the window" {
  yard = curves_of(["0,0,0,yes", "9,4,0,", "9,7,7,", "9,9,9,yes"], [60, 600, 7])
  expect waiting(yard, one_each, windows.whole(yard))
    == Waiting { booth: 4 * (60 + 600) + 1 * (600 + 7), bay: 3 * (60 + 600), unclear: 0 }
  expect waiting(yard, one_each, Window { from: 1, to: 2 })
    == Waiting { booth: 4 * 600 + 1 * 600, bay: 3 * 600, unclear: 0 }
}

test "spare places at one checkpoint take nothing off the other's waiting" {
  expect minutes_of(["0,0,0,yes", "9,4,0,", "9,9,9,yes"], Queues { booth: 2, bay: 50 })
    == [30, 0, 0]
}

test "nobody waits if there are any number of places, even while the bay is held back" {
  yard = curves_of(["0,0,0,yes", "10,10,30,", "10,10,30,"])
  places = Queues { booth: Int.max_value(), bay: Int.max_value() }
  expect bottleneck.periods(yard, places) == [Period { from: 0, to: 2, verdict: :flowing }]
  expect waiting(yard, places, windows.whole(yard)) == Waiting { booth: 0, bay: 0, unclear: 0 }
}

test "all of a queue is unclear where it may be a counter's error, and the other queue isn't" {
  // Within the allowance.
  expect minutes_of(["0,0,0,yes", "100,94,80,"]) == [0, 65, 25]

  // On a misreading.
  expect minutes_of(["0,0,0,yes", "999,5,1,", "20,20,20,yes"]) == [0, 30, 40]

  // On trucks that the bay has counted out.
  expect minutes_of(["0,0,0,yes", "20,10,20,", "30,30,30,yes"]) == [0, 0, 90]

  // On measured drift.
  expect minutes_of(["0,0,0,yes", "12,5,5,", "60,50,50,yes"]) == [0, 0, 40]
}

test "a checkpoint holds things up for the parts of its periods that are in the window" {
  yard = curves_of(["0,0,0,yes", "9,3,3,", "12,6,5,", "12,12,8,", "12,12,10,"], [1, 20, 300, 4000])
  periods = bottleneck.periods(yard, one_each)
  expect Stop.all.map(stop => held(yard, periods, windows.whole(yard), stop)) == [20, 4000]
  expect Stop.all.map(stop => held(yard, periods, Window { from: 2, to: 4 }, stop)) == [0, 4000]
}
