expect [0.03, 1.0, 1.1, 4.0, 70.0].map(wanted => round_step(wanted).to_fixed(2))
  == ["0.05", "1.00", "2.00", "5.00", "100.00"]

expect padded_scale(-30.0, 45.0, 100.0, 0.0).ticks(5) == [-20, 0, 20, 40]
expect padded_scale(0.0, 0.0, 100.0, 0.0).ticks(5) == [-1, 0, 1]
expect time_ticks(3000, 11_000, 4) == [3600, 7200, 10_800]
expect time_ticks(1, 11 * seconds_per_day, 3) == [5 * seconds_per_day, 10 * seconds_per_day]

test "thinning keeps a column's ends and its peaks" {
  line =
    [5.0, 6.0, 9.0, 4.0, 1.0, 2.0, 3.0].map(y => Spot { x: 7.0, y }) + [Spot { x: 8.0, y: 0.0 }]
  expect thinned(line).map(spot => spot.y) == [5.0, 9.0, 1.0, 3.0, 0.0]
}
