const empty = true
const busy = false

fn level_rows(rows: [(Int, Int, Int, Bool)]) -> List<Leveled> {
  level(rows.map(((gate, booth, bay, is_empty)) => Sample {
    counts: Counts { gate, booth, bay },
    is_empty,
  }))
}

fn counts(rows: [(Int, Int, Int, Bool)]) -> List<(Int, Int, Int)> {
  level_rows(rows).map(row => (row.counts.gate, row.counts.booth, row.counts.bay))
}

test "drift is spread over the trucks that a counter counted" {
  expect counts([
    (500, 70, 9, empty),
    (560, 115, 29, busy),
    (560, 115, 49, busy),
    (600, 160, 109, empty),
  ]) == [(0, 0, 0), (60, 50, 20), (60, 50, 40), (100, 100, 100)]
}

test "the middle total wins, even over the gate's" {
  expect counts([(0, 0, 0, empty), (14, 10, 9, empty), (15, 17, 17, empty)])
    == [(0, 0, 0), (10, 10, 10), (17, 17, 17)]
}

test "trucks that were in the yard at the start are found from the first empty time" {
  expect counts([(100, 200, 300, busy), (102, 207, 310, empty), (105, 208, 310, busy)])
    == [(8, 3, 0), (10, 10, 10), (13, 11, 10)]
}

test "a dead counter follows its neighbor" {
  expect counts([(0, 0, 0, empty), (0, 6, 2, busy), (0, 9, 9, empty)])[1] == (6, 6, 2)
  expect counts([(0, 0, 0, empty), (6, 0, 2, busy), (9, 0, 9, empty)])[1] == (6, 6, 2)
  expect counts([(0, 0, 0, empty), (6, 2, 0, busy), (9, 9, 0, empty)])[1] == (6, 2, 2)
}

test "trucks that only one counter saw are dropped" {
  expect counts([(0, 0, 0, empty), (2, 0, 0, busy), (3, 0, 0, empty)])
    == [(0, 0, 0), (0, 0, 0), (0, 0, 0)]
}

test "the least queue allows for all of the drift having come already" {
  rows = level_rows([(0, 0, 0, empty), (60, 45, 20, busy), (102, 100, 97, empty)])
  expect rows[1].least_queues == Queues { booth: 13, bay: 22 }
}
