// Builds logs for other tests.
import ./checkpoints { Checkpoint, Counts, Queues, zero }
import ./curves { Curves }
import ./readings { Log }
import ./windows { Window }

const header = "time,gate,booth,bay,empty"

// The places that the command takes by default.
pub const one_each = Queues { booth: 1, bay: 1 }

// The seconds from one reading to the next.
pub type Pause = Int where 1 <= it <= 100_000

// Returns the seconds from the first reading to each one. They're ten minutes apart once the
// `pauses` run out.
pub fn times_of(rows: Int, pauses: [Int]) -> List<Int> {
  var times: List<Int> = [0]
  for row in 1..rows { times.push(times[row - 1] + (pauses.get(row - 1) else 600)) }
  times
}

// Lengthens the `pauses` in which a long queue clears, so that no counter seems to jump there, even
// if it counts some extra trucks.
pub fn pauses_for(truth: [Counts], pauses: [Int] = []) -> List<Int> {
  List.filled_by(truth.size - 1, row => {
    pause = pauses.get(row) else 600
    trucks = Checkpoint.all.map(at => truth[row + 1].at(at) - truth[row].at(at)).max() else 0
    if trucks > 400 { max(pause, 2 * trucks) } else { pause }
  })
}

// Each row is "gate,booth,bay,empty".
pub fn csv_of(rows: [Text], pauses: [Int] = []) -> Text {
  var text = "{header}\n"
  for index, seconds in times_of(rows.size, pauses) {
    moment = Moment.from_seconds(1_799_388_000 + seconds)  // From 2027-01-08 06:00.
    text.add("{"{moment}"[..19]},{rows[index]}\n")
  }

  text
}

pub fn log_of(rows: [Text], pauses: [Int] = []) -> Log { parsed(csv_of(rows, pauses)) }

pub fn curves_of(rows: [Text], pauses: [Int] = []) -> Curves {
  curves.correct(log_of(rows, pauses))
}

// Each row is "time,gate,booth,bay,empty".
pub fn curves_of_timed(rows: [Text]) -> Curves {
  curves.correct(parsed("{header}\n{rows.join("\n")}\n"))
}

fn parsed(csv: Str) -> Log {
  readings.parse(csv) catch problem { panic("{problem.message()}") }
}

// A row of any log that the command accepts. The counters may do anything.
pub data WildRow { gate: u32, booth: u32, bay: u32, is_empty: Bool }

// Always has two rows, one of them empty.
pub data WildLog { before: List<WildRow>, empty: WildRow, last: WildRow, after: List<WildRow> }

pub fn WildLog.rows(self) -> List<Text> {
  rows = @before + [WildRow { ..@empty, is_empty: true }] + @after + [@last]
  rows.map(row => "{row.gate},{row.booth},{row.bay},{row.is_empty}")
}

// The trucks that come to each checkpoint between two readings, if that many are there. If the
// yard `clears`, everything in it then leaves.
pub type Trucks = Int where 0 <= it <= 12
pub data Step { gate: Trucks, booth: Trucks, bay: Trucks, clears: Bool }

// Returns what perfect counters would show, in a yard that starts and ends empty.
pub fn true_counts(steps: [Step]) -> List<Counts> {
  var now = zero, history: List<Counts> = [zero]
  for step in steps {
    now.gate += step.gate
    now.booth = if step.clears { now.gate } else { min(now.booth + step.booth, now.gate) }
    now.bay = if step.clears { now.gate } else { min(now.bay + step.bay, now.booth) }
    history.push(now)
  }

  history + [Counts { gate: now.gate, booth: now.gate, bay: now.gate }]
}

// Returns the row after each step, of counters that start at 0 and count all of a step's trucks,
// whether or not that many are there. A row is marked empty if its step `clears`.
pub fn rows_as_counted(steps: [Step]) -> List<Text> {
  var now = zero, rows = List<Text>()
  for step in steps {
    now.gate += step.gate
    now.booth += step.booth
    now.bay += step.bay
    rows.push(row_of(now, step.clears))
  }

  rows
}

// A log that may begin and end with trucks in the yard, and is known to be empty once in between.
pub data OpenDay { unlogged: Step, before: List<Step>, after: List<Step>, last: Step }

pub fn OpenDay.empty_row(self) -> Int { @before.size + 1 }

// As on the chart, the counts start so that the bay's is 0.
pub fn OpenDay.true_counts(self) -> List<Counts> {
  clearing = Step { gate: 0, booth: 0, bay: 0, clears: true }
  whole = true_counts([@unlogged] + @before + [clearing] + @after + [@last])
  gone = whole[1].bay
  whole[1..whole.size - 1].map(at => Counts {
    gate: at.gate - gone,
    booth: at.booth - gone,
    bay: at.bay - gone,
  })
}

pub fn OpenDay.rows(self) -> List<Text> {
  truth = @true_counts()
  List.filled_by(truth.size, row => row_of(truth[row], row == @empty_row()))
}

pub fn row_of(counts: Counts, is_empty: Bool) -> Text {
  "{counts.gate},{counts.booth},{counts.bay},{is_empty}"
}

// Picks any window of a log, whatever its length.
pub data Ends { start: u16, length: u16 }

pub fn Ends.window_in(self, yard: Curves) -> Window {
  steps = yard.points.size - 1
  from = Int(@start) % steps
  Window { from, to: from + 1 + Int(@length) % (steps - from) }
}
