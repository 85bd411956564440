import ./counts_csv
import ./findings
import ./logs { Ends, WildLog, curves_of, one_each }
import ./report

test "earlier corrections become one sum for each counter, unless it's 0" {
  yard = curves_of(["100,40,0,yes", "120,49,9,", "9999,68,28,", "150,85,44,", "160,97,60,yes"])
  expect Window { from: 3, to: 4 }.corrections(yard, 3).map(correction => correction.text()) == [
    "gate -9964 (brought forward)",
    "booth -39 (brought forward)",
    "gate +9864 (end of misreading)",
    "booth +1 (drift)",
  ]
}

test "a window's CSV has the whole log's rows, with the earlier corrections summed in its first" (
  log: WildLog,
  ends: Ends,
) {
  yard = curves_of(log.rows())
  window = ends.window_in(yard)
  earlier = yard.points[..window.from].flat_map(point => point.corrections)
  var first = List<Text>()
  for checkpoint in Checkpoint.all {
    sum = earlier.filter(each => each.checkpoint == checkpoint).sum(each => each.trucks)
    if sum != 0 {
      first.push("{checkpoint.name} {if sum > 0 { "+" } else { "" }}{sum} (brought forward)")
    }
  }

  first.append(yard.points[window.from].corrections.map(correction => correction.text()))
  all = counts_csv.write(yard, whole(yard))
  rows = all.lines()[window.from + 1..=window.to + 1]
  shown = counts_csv.write(yard, window)
  expect shown.lines()[1].replace("\"", "")
    == "{rows[0].split(',').list()[..5].join(",")},{first.join("; ")}"
  expect shown.lines()[2..] == rows[1..]
}

test "periods are cut at the window's ends, and those that only touch it are left out" {
  periods = [
    Period { from: 0, to: 2, verdict: :flowing },
    Period { from: 2, to: 5, verdict: :held_by(:bay) },
    Period { from: 5, to: 9, verdict: :held_by(:bay) },
  ]
  expect Window { from: 2, to: 5 }.cut(periods) == [periods[1]]
  expect Window { from: 3, to: 4 }.cut(periods) == [Period { ..periods[1], from: 3, to: 4 }]
  expect Window { from: 1, to: 6 }.cut(periods)
    == [Period { ..periods[0], from: 1 }, periods[1], Period { ..periods[2], to: 6 }]
}

test "a window's report gives the rates of the parts that it shows" {
  yard = curves_of(["0,0,0,yes", "40,0,0,", "40,9,9,", "40,20,20,", "40,30,30,", "40,40,40,yes"])
  expect report.write(yard, findings.of_window(yard, one_each, Window { from: 2, to: 3 })) == """
    2027-01-08, 06:20 to 06:30: 0 trucks through the gate
    Largest queue: 31 trucks, at 06:20, with 31 at the booth and 0 at the bay
    Longest wait: 40 min, truck 40, through the gate at about 06:10
    Paperwork booth as the bottleneck: 66/h on average

    What held things up
    06:20 to 06:30  Paperwork booth, averaging 66/h

    Corrections (each also applies to the counter's later readings)
    None

    """
}
