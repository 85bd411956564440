// The first step in mending a counter, which replaces its misreadings.
part of counter

// One counter's reading, once it's been checked against its neighbors.
data Checked {
  time: Int,
  read: Int,
  value: Int,  // What the counter should have read, which only differs for a misreading.
  is_suspect: Bool = false,
}

fn Checked.is_replaced(self) -> Bool { @value != @read }

// Rows that are right or wrong together: one reading, or all the zeros of a dropout. The neighbors
// are the rows `from - 1` and `to`.
data Run { from: Int, to: Int }

fn run_at(rows: [Checked], from: Int) -> Run {
  zeros = rows[from..].find_where(row => row.read != 0) else rows.size - from
  Run { from, to: from + max(zeros, 1) }
}

fn replace_misreadings(readings: [Reading], checkpoint: Checkpoint) -> List<Checked> {
  claim are_checked(result, readings, checkpoint)

  var rows = readings.map(reading => {
    read = reading.counts.at(checkpoint)
    Checked { time: reading.time, read, value: read }
  })

  var from = 1
  while from < rows.size {
    invariant from >= 1 and are_checked(rows, readings, checkpoint)

    run = run_at(rows, from)
    if run.to == rows.size { break }  // It has no later neighbor to be checked against.
    if is_misread(rows, run) {
      for row in run.from..run.to {
        value = on_line(rows, run, row)
        rows[row] = Checked { ..rows[row], value, is_suspect: true }
      }
    } else if may_be_misread(rows, run) {
      for row in run.from..run.to { rows[row].is_suspect = true }
    }

    from = run.to
  }

  rows
}

// A misreading is out of line with its neighbors. Where the next run is too, either could be the
// wrong one. The earlier is then replaced, unless the later is several zeros.
fn is_misread(rows: [Checked], run: Run) -> Bool {
  if not is_out_of_line(rows[run.from - 1].value, rows, run) { return false }
  next = run_at(rows, run.to)
  not (next.to - next.from >= 2 and is_out_of_line(rows[run.from].read, rows, next))
}

// `before` and the run's later neighbor agree with each other, and the run isn't between them.
fn is_out_of_line(before: Int, rows: [Checked], run: Run) -> Bool {
  after = rows.get(run.to)?.read else return false
  before <= after and not (before <= rows[run.from].read <= after)
}

// All of a run goes on one line between its neighbors, so that no rounding is carried from row to
// row.
fn on_line(rows: [Checked], run: Run, row: Int) -> Int {
  (before, after) = (rows[run.from - 1].value, rows[run.to].read)
  began = rows[run.from - 1].time
  share = (after - before).mul_div(rows[row].time - began, rows[run.to].time - began, :half_up)
  before + (share else panic("times rise"))
}

// A run that's kept may still be wrong in two ways.
fn may_be_misread(rows: [Checked], run: Run) -> Bool {
  (before, after) = (rows[run.from - 1].read, rows[run.to].read)

  // It's out of line with its neighbors as they were read, and one of those took the blame.
  if is_out_of_line(before, rows, run) { return true }

  // Or it's a dropout, after which the counter reads at least half of what it did, and that's
  // counted as trucks. If it really came back from a saved total, those false trucks would cancel
  // the ones that it missed, and no error would be measured.
  rows[run.from].read == 0
    and before > 0
    and not is_restart(before, after)
    and not is_jump(after, rows[run.to].time - rows[run.to - 1].time)
}
