const header = "time,gate,booth,bay,empty\n"

test "columns are found by name, whatever their order, case or padding" {
  log = parse("\u{feff}Empty, Bay,booth,note,gate,TIME\r\nYes,1,2,x,3, 06:00\r\n,4,5,,6,06:05\r\n")
  expect log.readings.map(reading => (reading.time, reading.counts, reading.is_empty)) == [
    (21_600, Counts { gate: 3, booth: 2, bay: 1 }, true),
    (21_900, Counts { gate: 6, booth: 5, bay: 4 }, false),
  ]
}

test "offsets carry a log across a change of the clocks" {
  log = parse("{header}2026-10-25T02:55:00+02:00,0,0,0,yes\n2026-10-25T02:00:00+01:00,1,1,1,\n")
  expect log.readings[1].time - log.readings[0].time == 300
}

table BadRow   | text: Str                 | mistake: Mistake {
  no_time      | "soon,1,1,1,"             | :bad_time
  dated        | "2027-01-08 06:05,1,1,1," | :other_style
  same_time    | "06:00,1,1,1,"            | :not_later
  earlier      | "05:59,1,1,1,"            | :not_later
  negative     | "06:05,-1,1,1,"           | :bad_count(:gate)
  blank        | "06:05,1,,1,"             | :bad_count(:booth)
  fraction     | "06:05,1,1,1.5,"          | :bad_count(:bay)
  too_large    | "06:05,1,1,10000000000,"  | :bad_count(:bay)
  unknown_mark | "06:05,1,1,1,maybe"       | :bad_empty
}

test "a bad row is refused with its line" {
  row = each(BadRow.all)
  expect parse("{header}06:00,0,0,0,yes\n{row.text}\n") fails Problem.bad_line(3, row.mistake)
}

test "a log that can't be charted is refused" {
  expect parse("time,gate,bay,empty\n") fails Problem.missing_column("booth")
  expect parse("{header}06:00,0,0,0,yes\n") fails :too_short
  expect parse("{header}06:00,0,0,0,\n06:05,1,1,1,no\n") fails :never_empty
  expect parse("{header}06:00,0,0\n") fails :bad_csv(_)
}
