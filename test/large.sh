#!/bin/sh
# Runs a year of readings, one a minute, through each format of the built program, $PROGRAM.
set -eu

# Each day, 3 trucks a minute come for two hours, and the booth passes 2. Its counter misses one.
awk 'BEGIN {
  split("31 28 31 30 31 30 31 31 30 31 30 31", days)
  print "time,gate,booth,bay,empty"
  gate = booth = missed = 0
  for (month = 1; month <= 12; month++) for (day = 1; day <= days[month]; day++) {
    for (minute = 0; minute < 1440; minute++) {
      if (minute > 360 && minute <= 480) gate += 3
      booth += gate - booth > 2 ? 2 : gate - booth
      if (minute == 400) missed++
      printf "2027-%02d-%02d %02d:%02d,%d,%d,%d,%s\n", month, day, minute / 60, minute % 60,
        gate, booth - missed, booth, minute % 1439 == 0 ? "yes" : ""
    }
  }
}' > year.csv

"$PROGRAM" year.csv -f text > report
grep -q '131,400 trucks through the gate' report
grep -q '^Largest queue: 120 trucks, at 2027-01-01 08:00' report
grep -q '^Longest wait: 1 h 0 min' report
[ "$(grep -c 'Paperwork booth, averaging' report)" = 365 ]
[ "$(grep -c 'booth +1 (drift)' report)" = 365 ]

"$PROGRAM" year.csv -f csv > counts.csv
[ "$(wc -l < counts.csv)" -eq 525601 ]

# The curves are thinned to what the page can show, but the corrections aren't.
"$PROGRAM" year.csv -o year.svg
[ "$(grep -c 'booth +1 (drift)' year.svg)" = 365 ]
[ "$(wc -c < year.svg)" -lt 2000000 ]
