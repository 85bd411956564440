// What the proof of `mend` carries from one step of the work to the next.
part of counter

// Only suspect readings are replaced, and a counter that never falls or jumps has none.
spec fn are_checked(rows: [Checked], readings: [Reading], checkpoint: Checkpoint) -> Bool {
  rows.size == readings.size
    and (every at, row in rows {
      row.time == readings[at].time
        and row.read == readings[at].counts.at(checkpoint)
        and (row.is_suspect or row.value == row.read)
    })
    and if never_falls_or_jumps(readings, checkpoint) {
      every row in rows { not row.is_suspect }
    }
}

spec fn has_same_counts(now: [Mended], before: [Mended]) -> Bool {
  now.size == before.size and every row, each in now {
    each.count == before[row].count
      and each.fault == before[row].fault
      and each.is_suspect == before[row].is_suspect
  }
}

// The counts are just as read, and never fall.
spec fn only_rises(mended: [Mended], checked: [Checked]) -> Bool {
  mended.size == checked.size
    and (every row, each in checked {
      each.value == each.read and mended[row] == Mended { count: each.read }
    })
    and every row in 1..checked.size { checked[row - 1].read <= checked[row].read }
}
