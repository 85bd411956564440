#!/bin/sh
# Runs a year of readings, one a minute, through each format of the built program, $PROGRAM.
set -eu

# Each day, 3 trucks a minute come for two hours, and the booth passes 2. Its counter misses one.
awk 'BEGIN {
  split("31 28 31 30 31 30 31 31 30 31 30 31", days)
  print "time,gate,booth,bay,empty"
  gate = booth = missed = 0
  for (month = 1; month <= 12; month++) for (day = 1; day <= days[month]; day++) {
    for (minute = 0; minute < 1440; minute++) {
      if (minute > 360 && minute <= 480) gate += 3
      booth += gate - booth > 2 ? 2 : gate - booth
      if (minute == 400) missed++
      printf "2027-%02d-%02d %02d:%02d,%d,%d,%d,%s\n", month, day, minute / 60, minute % 60,
        gate, booth - missed, booth, minute % 1439 == 0 ? "yes" : ""
    }
  }
}' > year.csv

"$PROGRAM" year.csv -f text > report
grep -q '131,400 trucks through the gate' report
grep -q '^Largest queue: 120 trucks, at 2027-01-01 08:00' report
grep -q '^Longest wait: 1 h 0 min' report
[ "$(grep -c 'Paperwork booth, averaging' report)" = 365 ]
[ "$(grep -c 'booth +1 (drift)' report)" = 365 ]

"$PROGRAM" year.csv -f csv > counts.csv
[ "$(wc -l < counts.csv)" -eq 525601 ]

"$PROGRAM" year.csv -f text --day 2027-07-01 > day
grep -q '^2027-07-01 00:00 to 2027-07-02 00:00: 360 trucks through the gate' day
grep -q 'booth +181 (brought forward)' day

"$PROGRAM" year.csv -f days > days.csv
[ "$(grep -c '^2027-..-..,360,120,60,' days.csv)" = 365 ]

# The curves are thinned to what the page can show, but the corrections aren't.
"$PROGRAM" year.csv -o year.svg
[ "$(grep -c 'booth +1 (drift)' year.svg)" = 365 ]
[ "$(wc -c < year.svg)" -lt 2000000 ]

# In a backlog that lasts all year, each day's longest wait is among most of the year's trucks.
awk -F, 'NR == 1 { print; next }
  { n = NR - 2; print $1 "," 6 * n "," 4 * n "," 3 * n "," (n == 0 ? "yes" : "") }' year.csv > backlog.csv
"$PROGRAM" backlog.csv -f days > days.csv
grep -q '^2027-12-31,8634,1576797,262800,1439,0,25176696.03,12588336.03,0.00,' days.csv

# In a year of blips, the booth has a queue for one minute in every four.
awk -F, 'NR == 1 { print; next }
  { n = NR - 2; queue = n % 4 == 1 || n % 4 == 2 ? 3 : 0
    print $1 "," 4 * n "," 4 * n - queue "," 4 * n - queue "," (queue ? "" : "yes") }' year.csv > blips.csv
"$PROGRAM" blips.csv -f text --bridge 1440 > report
grep -q '^Paperwork booth as the bottleneck: 240/h on average' report
grep -q '^2027-01-01 00:00 to 2027-12-31 23:59  No bottleneck seen' report
"$PROGRAM" blips.csv --bridge 1440 -o blips.svg
[ "$(grep -c '^<g><title>' blips.svg)" = 1 ]

# In a year of faults, the gate's counter jumps every day, and the bay's reads 0 for months.
awk -F, 'NR == 1 { print; next }
  { n = NR - 2; count = 1000 + int(n / 6); bay = n > 60 && n < 500040 ? 0 : count
    print $1 "," count + 5000 * int((n + 1439) / 1440) "," count "," bay "," $5 }' year.csv > faults.csv
"$PROGRAM" faults.csv -f text > report
[ "$(grep -c 'gate -5000 (counter jumped)' report)" = 365 ]
grep -q '87,599 trucks through the gate' report
grep -q '^2027-01-01 00:00 to 2027-12-31 23:59  No bottleneck seen' report
