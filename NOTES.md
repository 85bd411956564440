# Notes

## Open questions
- **Can the gate be the bottleneck?** No counter stands before the gate, so nothing shows trucks
  waiting for it. For now it's never named.
- **Is a truck that's being served "waiting"?** For naming a bottleneck, no. The largest queue and
  the longest wait do include it, since they're the gaps that the chart shows.
- **Which checkpoint is named when trucks wait for both?** For now the bay: it sets the pace at
  which trucks leave, and its queue may be what blocks the booth.
- **Which counter is right when they disagree?** For now the one whose total lies between the
  other two.

## Rules that must always hold
1. Corrected counts are whole numbers that never fall.
2. No checkpoint gets ahead of the one before it.
3. Whenever the yard was known to be empty, the three corrected counts are equal.
4. Every correction is listed: the readings plus the listed corrections give the corrected counts.
5. Counters that agree and count properly are left alone, apart from where they start.
6. A checkpoint is called the bottleneck only while trucks are actually waiting for it.
7. No queue is larger than the one labeled largest, and no wait longer than the one labeled longest.
