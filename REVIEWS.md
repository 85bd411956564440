# Reviews

These describe the program as it was. All four bugs have since been mended. So have the gaps that
come from a jump, and a night's wait from one missed truck is now marked. The owner chose to keep the
other gaps, and README.md gives them as limits.

## 2027-01-09, after `--bridge`
Two bugs were found.

### What was tried
- 5,000 made-up logs, with drift, misreadings, dropouts, restarts, windows and `--bridge`. A separate
  model checked the bridged periods, rates, largest queue, longest wait and days' totals against the
  printed counts, and found no difference. It didn't check the order of bridging in logs with a
  bridgeable tie. Every SVG was well formed, and one was looked at in a browser.
- Odd CSV (a BOM, CRLF, blank lines, quotes, a file cut short, the same log twice), extreme dates,
  counts and options, the CSV piped back in, and `--out` through links and pipes.
- Five awkward years at one reading a minute. The slowest took under 5 s.
- The gaps that README.md and NOTES.md name. Those that could hurt are listed below.

### Bugs
**1. A long dropout to 0 isn't replaced by a straight line, which invents a queue or hides one.**
In this log, ten trucks an hour pass with no queue, and the bay's counter reads 0 from 07:01 to 10:59:

    awk 'BEGIN { print "time,gate,booth,bay,empty"
      for (m = 0; m <= 360; m++) { n = 1000 + int(m / 6)
        printf "%02d:%02d,%d,%d,%d,%s\n", 6 + m / 60, m % 60, n, n,
          (m > 60 && m < 300 ? 0 : n), (m % 360 ? "" : "yes") } }' > dropout.csv

- Right: NOTES.md says that such a run is replaced by a straight line, here from 10 at 07:00 to 50 at
  11:00, so 30 at 09:00. With that line written into the log, the report says "No queue was seen".
- Seen: `-f csv` keeps the bay at 10 until 09:40, and then raises it at 30 an hour. The report has a
  largest queue of 26 trucks and a longest wait of 2 h 35 min, both marked as doubtful.

At the gate it gives a wrong answer with no mark. Here five trucks stand at the bay nearly all
morning, and the gate's counter reads 0 from 07:01 to 08:59:

    awk 'BEGIN { print "time,gate,booth,bay,empty"
      for (m = 0; m <= 240; m++) { n = 1000 + int(m / 3)
        q = int((m < 120 ? m : 240 - m) / 3); if (q > 5) q = 5
        printf "%02d:%02d,%d,%d,%d,%s\n", 6 + m / 60, m % 60,
          (m > 60 && m < 180 ? 0 : n), n, n - q, (m % 240 ? "" : "yes") } }' > hidden.csv

- Right: "06:06 to 09:54  Inspection bay, averaging 20/h", as with the straight line written in.
- Seen: "07:11 to 08:37  No bottleneck seen", and `-f days` has the bay holding things up for 142
  minutes in place of 228.

**2. `--out` replaces the readings when they come through a pipe that has a file name.**
Run `cat in.csv | border-queue /dev/stdin -o in.csv`, or `border-queue <(cat in.csv) -o in.csv`.
- Right: exit 2 with "--out would overwrite the readings", as `cat in.csv | border-queue - -o in.csv`
  does. README.md says that `--out` never replaces the readings.
- Seen: exit 0, and in.csv holds the SVG. It takes a slip by the user, but the readings are lost.

### For the owner to decide
These follow the written rules, but could hurt. In 2 to 5 there's a reading every 5 minutes, and 60
trucks an hour pass for two hours, with no queue unless one is mentioned.
1. **Bridging can hide hours of a bottleneck**. The bay has ten
   trucks from 06:01 to 10:59, but from 07:15 it's down to one at every 15th reading. `--bridge 15`
   lists "07:14 to 11:00  No bottleneck seen", though the bay is named for 195 of those 226 minutes
   without it. The ticket's own rule would give that time to the bay.
2. **Two wrong readings in a row aren't taken for misreadings.** After the last empty time, the gate
   reads 48045, 4805, 4805, 48060. The booth is named from then on, and the largest queue is 48,045
   trucks, with the drift warning but no mark. So it goes with a jump upward, or a 0 in the first
   row. Between two empty times, two readings that are 40,000 too high give an unmarked queue of 70
   and name the booth for 5 minutes, with no warning.
3. **Two dead counters outvote the good one.** If the booth and the bay never move between two empty
   times, the gate's 120 trucks become "0 trucks through the gate". Only the corrections show it.
4. **A stuck counter gets its checkpoint blamed,** with no mark. A bay counter that sticks for 45
   minutes gives a queue of 45 and "Inspection bay, averaging 0/h". A stuck booth counter gets the
   booth named while the real queue is at the bay.
5. **Smaller errors can name a checkpoint too.** Three counters that each restart and lose 5 trucks
   get the bay named for 30 minutes and the booth for 35. After the last empty time, a bay counter
   that misses one truck in ten gets the bay named for 90.
6. **Dates go by the first row's offset all year.** In a log that starts in January at +01:00, trucks
   from 00:00 to 01:00 on 8 July at +02:00 are in 7 July's row of `-f days`, which shows no offset.
7. **A pipe that filters the log isn't guarded.** `head -100 in.csv | border-queue - -o in.csv`
   replaces in.csv with the chart.

## 2027-01-09, a second look
Two more bugs were found. The code is the same as in the review above.

### What was tried
- The corrected counts of 20,000 logs with several faults each, against a model of NOTES.md. They
  differ only by the long dropout's line, which is bug 1 above.
- The verdicts of 54,000 logs with one fault each, against the true queues. Only a dropout that loses
  trucks got a checkpoint named with nobody waiting, as in bug 2 below.
- The order of bridging in 10,000 logs, a third of them with a bridged tie. All matched a slow model.
- Faults planted in examples/day.csv, odd times, numbers and options, and writes that fail partway.
- Four charts in a browser: three days, two months, a steep tilt, and an hour at a million trucks.
- Five years at one reading a minute, and a month at one a second. The slowest took 12 s and 1.2 GB.

### Bugs
**1. One wrong reading at the gate can erase hours of a bottleneck, with no warning.**
Drop a digit from the example day's last row, which is hours after the queue has cleared:

    sed '$s/48717/4871/' examples/day.csv | border-queue - -f text

- Right: the bay is named from 13:10 to 16:40, with a largest queue of 40 and a longest wait of
  57 min, as it is if the same digit is dropped one row earlier. At the least, that time is unclear.
  The booth's and the bay's readings still show the queue, and README.md says that a wild reading has
  to leave the verdicts away from it as they were.
- Seen: "11:00 to 21:00  No bottleneck seen", a largest queue of 39 and a longest wait of 50 min, with
  no mark and no warning. `-f days` has the bay holding things up for 0 minutes in place of 210, and
  no notes. The curves have 12 trucks pass from 11:45 to 20:55, and 236 in the last five minutes.
  Only the corrections hint at it. They follow NOTES.md's rule for a restart.

It needn't be the last row. The same findings come out if the gate reads 0 once, at 20:30, and comes
back 8 trucks lower, as from a saved total:

    awk -F, -v OFS=, 'NR > 1 { t = substr($1, 12) }
      t == "20:30" { $2 = 0 } t > "20:30" { $2 -= 8 } 1' examples/day.csv | border-queue - -f text

**2. Outside the empty times, a counter that counts nothing while it reads 0 gets a checkpoint
blamed.** Here 60 trucks an hour pass with no queue. The bay's counter reads 0 from 06:35 to 06:55,
as in a power cut, and then carries on from its old total:

    awk 'BEGIN { print "time,gate,booth,bay,empty"
      for (m = 0; m <= 240; m += 5) { n = 1000 + m
        printf "%02d:%02d,%d,%d,%d,%s\n", 6 + m / 60, m % 60, n, n,
          (m <= 30 ? n : m < 60 ? 0 : n - 25), (m ? "" : "yes") } }' | border-queue - -f text

- Right: "06:35 to 10:00  Unclear", with the largest queue marked. That's the report if the counter
  comes back from 0 instead, or if its total starts at 10. Nobody waits, so SPEC.md rules out naming
  the bay. README.md says that one dropout or outage gets no checkpoint blamed, and that a queue left
  over from a misreading is unclear until it grows. NOTES.md's exception, for a queue under half of
  the fall, does cover this log, but it would cover almost any dropout of a counter in the thousands.
- Seen: "07:00 to 10:00  Inspection bay, averaging 60/h", and an unmarked largest queue of 25. There
  is the usual drift warning. `-f days` gives the bay 180 minutes and 73 truck-hours. Before the first
  empty time, the same fault at the gate gets the booth named for three hours.

### For the owner to decide
These follow the written rules, but could hurt. The first three change examples/day.csv.
1. **An outage's lost trucks are spread over the hours before it.** With the bay's counter at 0 from
   17:05 to 19:10, its real queue from 13:10 to 16:40 is never named. The booth is named for 65 of
   those minutes, and much of the rest is "No bottleneck seen". Neither headline is marked.
2. **A stuck gate counter hides a queue that the other two agree on.** With the gate's reading frozen
   from 13:30 until it catches up at 16:00, the report has "13:45 to 16:00  No bottleneck seen",
   through the day's largest queue, with no mark. README.md lists only a stuck booth or bay.
3. **False trucks count as sure truck-hours once a real queue joins them.** With 482100 for the gate's
   first reading, `booth_truck_hours` is 474.42 in place of 92.17. The wait of 6 h 35 min is unmarked.
4. **One miscounted truck can make the longest wait last all night.** In a two-day log that's marked
   empty only at its ends, 60 trucks an hour pass from 06:00 to 20:00 with no queue, and the bay misses
   one on the first morning. The report has "Longest wait: 10 h 1 min", with no mark or warning.
5. **Slight drift at the gate hides a queue after the last empty time.** If the gate misses one truck
   in fifty, ten trucks that stand at the bay for two hours, after 960 have passed, give "No queue was
   seen", with the drift warning. README.md says that a real queue within the allowance is unclear.
