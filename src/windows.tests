import ./counts_csv
import ./logs { Ends, WildLog, curves_of }

test "earlier corrections become one sum for each counter, unless it's 0" {
  yard = curves_of(["100,40,0,yes", "120,49,9,", "9999,68,28,", "150,85,44,", "160,97,60,yes"])
  expect Window { from: 3, to: 4 }.corrections(yard, 3).map(correction => correction.text()) == [
    "gate -9964 (brought forward)",
    "booth -39 (brought forward)",
    "gate +9864 (end of misreading)",
    "booth +1 (drift)",
  ]
}

test "a window's CSV has the whole log's rows, with the earlier corrections summed in its first" (
  log: WildLog,
  ends: Ends,
) {
  yard = curves_of(log.rows())
  window = ends.window_in(yard)
  earlier = yard.points[..window.from].flat_map(point => point.corrections)
  var first = List<Text>()
  for checkpoint in Checkpoint.all {
    sum = earlier.filter(each => each.checkpoint == checkpoint).sum(each => each.trucks)
    if sum != 0 {
      first.push("{checkpoint.name} {if sum > 0 { "+" } else { "" }}{sum} (brought forward)")
    }
  }

  first.append(yard.points[window.from].corrections.map(correction => correction.text()))
  all = counts_csv.write(yard, whole(yard))
  rows = all.lines()[window.from + 1..=window.to + 1]
  shown = counts_csv.write(yard, window)
  expect shown.lines()[1].replace("\"", "")
    == "{rows[0].split(',').list()[..5].join(",")},{first.join("; ")}"
  expect shown.lines()[2..] == rows[1..]
}
