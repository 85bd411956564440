import ./logs { Pause, log_of, times_of }

fn mended(values: [Int]) -> List<Mended> { mend(log_of(values.map(n => "{n},0,0,yes")), :gate) }
fn counts(values: [Int]) -> List<Int> { mended(values).map(row => row.count) }
fn faults(values: [Int]) -> List<Fault> { mended(values).filter_map(row => row.fault) }

test "a counter that never falls or jumps is left alone" (first: u8, second: u8, rest: List<u8>) {
  values = ([first, second] + rest).sorted().map(n => Int(n))
  expect counts(values) == values
  expect faults(values).is_empty()
}

test "one wild reading is replaced from its neighbors" {
  wild = each(0, 7, 989, 1011, 99_999)
  expect counts([990, 1000, wild, 1010, 1015]) == [990, 1000, 1005, 1010, 1015]
}

test "if either of two readings could be the wrong one, the earlier is replaced" {
  expect counts([990, 1000, 999, 1010, 1015]) == [990, 995, 999, 1010, 1015]
}

test "a dropout's zeros are replaced by a straight line" {
  expect counts([1000, 0, 0, 0, 1020]) == [1000, 1005, 1010, 1015, 1020]
  expect faults([1000, 0, 0, 1020]) == [:misread, :misread, :after_misread]
}

test "a longer dropout changes only the zeros, wherever the counter starts" (
  earlier: List<u8>,
  last: u8,
  length: u8,
  trucks: u8,
) {
  good = ([0] + earlier).sorted().map(n => min(Int(n), last)) + [Int(last) + 1]
  zeros = 2 + length % 5
  after = Int(last) + 1 + trucks
  rows = mended(good + List.filled(zeros, 0) + [after])
  expect rows[..good.size].map(row => row.count) == good
  expect rows.last()?.count == after
  expect rows[good.size..good.size + zeros].all(row => row.is_suspect)
}

test "however long a dropout lasts, each zero becomes the nearest count to the line, halves up" (
  total: u32,
  zeros: u8,
  trucks: u8,
  pauses: List<Pause>,
) {
  first = Int(total) + 1
  values = [first] + List.filled(Int(zeros) + 1, 0) + [first + trucks]
  times = times_of(values.size, pauses)
  seconds = times[times.size - 1]
  for row, each in mend(log_of(values.map(n => "{n},0,0,yes"), pauses), :gate) {
    // This is how far the count is above the line, in units of 1 / `seconds` trucks.
    above = (each.count - first) * seconds - times[row] * trucks
    expect -seconds < 2 * above <= seconds
  }
}

test "a counter that restarts carries on from where it was" {
  expect counts([990, 1000, 3, 9]) == [990, 1000, 1003, 1009]
  expect counts([990, 1000, 0, 0, 4]) == [990, 1000, 1000, 1000, 1004]
  expect faults([990, 1000, 3, 9]) == [:restarted]
}

test "a counter that slips back loses no trucks that it counts later" {
  expect counts([990, 1000, 900, 905]) == [990, 1000, 1000, 1005]
  expect faults([990, 1000, 900, 905]) == [:fell_back]
}

test "the reading after a misreading is suspect only if it could be the wrong one instead" {
  (wrong, expected) = each((1011, true), (1015, true), (1016, false), (0, false))
  expect mended([990, wrong, 1010, 1015]).map(row => row.is_suspect)
    == [false, true, expected, false]
}

test "a restart that's caught up by the next reading can't be told from a misreading" {
  expect counts([10, 20, 3, 26]) == [10, 20, 23, 26]
  expect faults([10, 20, 0, 0, 26]) == [:misread, :misread, :after_misread]
}

test "a restart is a fall by more than half" {
  expect counts([990, 1000, 499, 505]) == [990, 1000, 1499, 1505]
  expect counts([990, 1000, 500, 505]) == [990, 1000, 1000, 1005]
}

test "a misreading is replaced by a line that's straight in time" {
  log = log_of(["1000,0,0,yes", "0,0,0,", "1040,0,0,"], [60, 180])
  expect mend(log, :gate)[1].count == 1010
}

test "a step is a jump if it's more than 500 trucks, and more than one a second" {
  (trucks, seconds, counted) = each((500, 1, 500), (501, 500, 0), (501, 501, 501), (502, 501, 0))
  from = each(9000, 0)  // It carries on, or else restarts.
  log = log_of(["9000,0,0,yes", "{from + trucks},0,0,"], [seconds])
  expect mend(log, :gate)[1].count == 9000 + counted
}

test "misreadings are replaced first, and the steps to and from them can still be jumps" {
  expect faults([1000, 99_999, 1010]) == [:misread, :after_misread]
  expect counts([1000, 1010, 7, 6010, 6020]) == [1000, 1010, 1010, 1010, 1020]
  expect faults([1000, 1010, 7, 6010, 6020]) == [:jumped, :jumped]
  expect mended([1000, 1010, 7, 6010, 6020])[2].is_suspect
}

test "a reading before one zero is replaced, and one before several is only suspect" {
  expect counts([0, 10, 0, 20]) == [0, 0, 0, 20]
  expect counts([0, 10, 0, 0, 40]) == [0, 10, 20, 30, 40]
  expect mended([0, 10, 0, 0, 40]).map(row => row.is_suspect) == [false, true, true, true, false]
}
