# Reviews

## 2027-01-09, after `--bridge`
Two bugs were found, and neither is mended yet.

### What was tried
- 5,000 made-up logs, with drift, misreadings, dropouts, restarts, windows and `--bridge`. A separate
  model checked the bridged periods, rates, largest queue, longest wait and days' totals against the
  printed counts, and found no difference. It didn't check the order of bridging in logs with a
  bridgeable tie. Every SVG was well formed, and one was looked at in a browser.
- Odd CSV (a BOM, CRLF, blank lines, quotes, a file cut short, the same log twice), extreme dates,
  counts and options, the CSV piped back in, and `--out` through links and pipes.
- Five awkward years at one reading a minute. The slowest took under 5 s.
- The gaps that README.md and NOTES.md name. Those that could hurt are listed below.

### Bugs
**1. A long dropout to 0 isn't replaced by a straight line, which invents a queue or hides one.**
In this log, ten trucks an hour pass with no queue, and the bay's counter reads 0 from 07:01 to 10:59:

    awk 'BEGIN { print "time,gate,booth,bay,empty"
      for (m = 0; m <= 360; m++) { n = 1000 + int(m / 6)
        printf "%02d:%02d,%d,%d,%d,%s\n", 6 + m / 60, m % 60, n, n,
          (m > 60 && m < 300 ? 0 : n), (m % 360 ? "" : "yes") } }' > dropout.csv

- Right: NOTES.md says that such a run is replaced by a straight line, here from 10 at 07:00 to 50 at
  11:00, so 30 at 09:00. With that line written into the log, the report says "No queue was seen".
- Seen: `-f csv` keeps the bay at 10 until 09:40, and then raises it at 30 an hour. The report has a
  largest queue of 26 trucks and a longest wait of 2 h 35 min, both marked as doubtful.

At the gate it gives a wrong answer with no mark. Here five trucks stand at the bay nearly all
morning, and the gate's counter reads 0 from 07:01 to 08:59:

    awk 'BEGIN { print "time,gate,booth,bay,empty"
      for (m = 0; m <= 240; m++) { n = 1000 + int(m / 3)
        q = int((m < 120 ? m : 240 - m) / 3); if (q > 5) q = 5
        printf "%02d:%02d,%d,%d,%d,%s\n", 6 + m / 60, m % 60,
          (m > 60 && m < 180 ? 0 : n), n, n - q, (m % 240 ? "" : "yes") } }' > hidden.csv

- Right: "06:06 to 09:54  Inspection bay, averaging 20/h", as with the straight line written in.
- Seen: "07:11 to 08:37  No bottleneck seen", and `-f days` has the bay holding things up for 142
  minutes in place of 228.

**2. `--out` replaces the readings when they come through a pipe that has a file name.**
Run `cat in.csv | border-queue /dev/stdin -o in.csv`, or `border-queue <(cat in.csv) -o in.csv`.
- Right: exit 2 with "--out would overwrite the readings", as `cat in.csv | border-queue - -o in.csv`
  does. README.md says that `--out` never replaces the readings.
- Seen: exit 0, and in.csv holds the SVG. It takes a slip by the user, but the readings are lost.

### For the owner to decide
These follow the written rules, but could hurt. In 2 to 5 there's a reading every 5 minutes, and 60
trucks an hour pass for two hours, with no queue unless one is mentioned.
1. **Bridging can hide hours of a bottleneck** (the open question in NOTES.md). The bay has ten
   trucks from 06:01 to 10:59, but from 07:15 it's down to one at every 15th reading. `--bridge 15`
   lists "07:14 to 11:00  No bottleneck seen", though the bay is named for 195 of those 226 minutes
   without it. The ticket's own rule would give that time to the bay.
2. **Two wrong readings in a row aren't taken for misreadings.** After the last empty time, the gate
   reads 48045, 4805, 4805, 48060. The booth is named from then on, and the largest queue is 48,045
   trucks, with the drift warning but no mark. So it goes with a jump upward, or a 0 in the first
   row. Between two empty times, two readings that are 40,000 too high give an unmarked queue of 70
   and name the booth for 5 minutes, with no warning.
3. **Two dead counters outvote the good one.** If the booth and the bay never move between two empty
   times, the gate's 120 trucks become "0 trucks through the gate". Only the corrections show it.
4. **A stuck counter gets its checkpoint blamed,** with no mark. A bay counter that sticks for 45
   minutes gives a queue of 45 and "Inspection bay, averaging 0/h". A stuck booth counter gets the
   booth named while the real queue is at the bay.
5. **Smaller errors can name a checkpoint too.** Three counters that each restart and lose 5 trucks
   get the bay named for 30 minutes and the booth for 35. After the last empty time, a bay counter
   that misses one truck in ten gets the bay named for 90.
6. **Dates go by the first row's offset all year.** In a log that starts in January at +01:00, trucks
   from 00:00 to 01:00 on 8 July at +02:00 are in 7 July's row of `-f days`, which shows no offset.
7. **A pipe that filters the log isn't guarded.** `head -100 in.csv | border-queue - -o in.csv`
   replaces in.csv with the chart.
