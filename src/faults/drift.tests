// Counters that miss trucks or add them, and never fall or jump.
import server/scenarios
import ../bottleneck { Verdict }
import ../checkpoints { Checkpoint, Counts, Stop }
import ../logs { Trucks, pauses_for, row_of }
import ../main { expect_findings }
import ./yards { expect_no_false_blame, true_queue, verdicts }

// What happens between two readings, with the trucks that each counter gets wrong.
type Slip = Int where 0 <= it <= 3
data Tick { gate: Trucks, booth: Trucks, bay: Trucks, slips: [Slip; 3] }

// The time from one empty yard to the next, after a rush at the gate. All three counters drift,
// each by missing trucks or else by counting extra ones.
data Shift { rush: u8, past_booth: u8, ticks: List<Tick>, misses: [Bool; 3] }

fn Shift.true_counts(self) -> List<Counts> {
  var now = Counts { gate: @rush, booth: min(@past_booth, @rush), bay: 0 }
  var history: List<Counts> = [checkpoints.zero, now]
  for tick in @ticks {
    now.gate += tick.gate
    now.booth = min(now.booth + tick.booth, now.gate)
    now.bay = min(now.bay + tick.bay, now.booth)
    history.push(now)
  }

  history + [Counts { gate: now.gate, booth: now.gate, bay: now.gate }]
}

// How far each counter is from the truth, at each reading.
fn Shift.errors(self) -> List<[Int; 3]> {
  truth = @true_counts()
  var now = [0, 0, 0], history: List<[Int; 3]> = [now]
  for row in 1..truth.size {
    slips = @ticks.get(row - 2)?.slips else [1, 1, 1]
    for index, at in Checkpoint.all {
      passed = truth[row].at(at) - truth[row - 1].at(at)
      now[index] += if @misses[index] { -min(Int(slips[index]), passed) } else { slips[index] }
    }

    history.push(now)
  }

  history
}

// A quiet time comes before the shift and after it, so that it's one stretch among others.
fn Shift.verdicts(self, places: Int) -> List<Verdict> {
  (truth, errors) = (@true_counts(), @errors())
  shown = List.filled_by(truth.size, row => Counts {
    gate: 500 + truth[row].gate + errors[row][0],
    booth: 700 + truth[row].booth + errors[row][1],
    bay: 900 + truth[row].bay + errors[row][2],
  })

  rows = List.filled_by(shown.size, row => row_of(shown[row], row == 0 or row == shown.size - 1))
  found = verdicts(["0,0,0,yes"] + rows + [rows[rows.size - 1]], places, [600] + pauses_for(truth))
  copy found[1..found.size - 1]
}

fn Shift.final_errors(self) -> [Int; 3] { @errors().last() else panic("there are readings") }

// What all three counters have in common can't be measured, so the places have to allow for it.
test "when all three counters drift, a false queue is no larger than the middle one's error" (
  shift: Shift,
) {
  middle = shift.final_errors().sorted()[1]
  expect_no_false_blame(shift.verdicts(1 + middle.abs()), shift.true_counts())
}

test "a long, real queue is still named when the counters drift" (shift: Shift) {
  truth = shift.true_counts()
  drift = shift.final_errors().sum(error => error.abs())
  for row, verdict in shift.verdicts(1) {
    for (stop, other) in [(Stop.booth, Stop.bay), (Stop.bay, Stop.booth)] {
      queue = true_queue(truth, row, stop)
      if queue <= 1 + 2 * drift { continue }
      expect verdict is :held_by(_)
      rival = max(truth[row].queue(other), truth[row + 1].queue(other))
      if queue > rival + 4 * drift { expect verdict == :held_by(stop) }
    }
  }
}

test "a queue is named as soon as it's one truck more than the drift could account for" {
  // In turn the gate adds 5 trucks, the booth misses 5, the booth adds 5, and the bay misses 5.
  (last, stop) = each(
    ("105,100,100", Stop.booth),
    ("100,95,100", Stop.booth),
    ("100,105,100", Stop.bay),
    ("100,100,95", Stop.bay),
  )
  for (queue, expected) in [(6, Verdict.unclear), (7, Verdict.held_by(stop))] {
    busy = if stop is :booth { "{10 + queue},10,10," } else { "{10 + queue},{10 + queue},10," }
    expect verdicts(["0,0,0,yes", busy, busy, "{last},yes"], 1)[1] == expected
  }
}

test "a counter that misses trucks after the last empty time doesn't get the booth blamed"
    with scenarios {
  log = """
    time,gate,booth,bay,empty
    06:00,0,0,0,yes
    08:00,100,98,100,
    10:00,200,196,200,
    12:00,250,245,250,
    18:00,250,245,250,
    """
  findings = """
    06:00 to 18:00: 250 trucks through the gate
    Largest queue: 5 trucks, at 12:00, with 5 at the booth and 0 at the bay (may be a counter's error)
    Longest wait: at least 6 h 10 min, truck 246, through the gate at about 11:50 (may be a counter's error)
    Drift after 06:00 couldn't be measured, so a queue there may be a counter's error.

    What held things up
    06:00 to 08:00  No bottleneck seen
    08:00 to 18:00  Unclear: the queue may be a counter's error

    Corrections (each also applies to the counter's later readings)
    08:00  bay -2 (ahead, held back)
    10:00  bay -2 (ahead, held back)
    12:00  bay -1 (ahead, held back)

    """
  expect_findings(log, findings)
}

test "the allowance for drift grows from the last empty time" with scenarios {
  log = """
    time,gate,booth,bay,empty
    06:00,0,0,0,yes
    10:00,200,200,200,yes
    11:00,239,236,236,
    11:30,259,255,255,
    12:00,260,256,256,
    """
  findings = """
    06:00 to 12:00: 260 trucks through the gate
    Largest queue: 4 trucks, at 11:30, with 4 at the booth and 0 at the bay
    Longest wait: 35 min, truck 256, through the gate at about 11:25 (may be a counter's error)
    Paperwork booth as the bottleneck: 38/h on average
    Drift after 10:00 couldn't be measured, so a queue there may be a counter's error.

    What held things up
    06:00 to 11:00  No bottleneck seen
    11:00 to 11:30  Paperwork booth, averaging 38/h
    11:30 to 12:00  Unclear: the queue may be a counter's error

    Corrections (each also applies to the counter's later readings)
    None

    """
  expect_findings(log, findings)
}

test "the allowance for drift grows backward from the first empty time" with scenarios {
  log = """
    time,gate,booth,bay,empty
    06:00,4,4,0,
    07:00,44,44,40,
    07:30,64,64,60,
    08:00,84,84,84,yes
    """
  findings = """
    06:00 to 08:00: 80 trucks through the gate
    Largest queue: 4 trucks, at 06:00, with 0 at the booth and 4 at the bay (may be a counter's error)
    Longest wait: at least 6 min, truck 4, already in the yard at 06:00 (may be a counter's error)
    Inspection bay as the bottleneck: 40/h on average
    Drift before 08:00 couldn't be measured, so a queue there may be a counter's error.

    What held things up
    06:00 to 07:00  Unclear: the queue may be a counter's error
    07:00 to 07:30  Inspection bay, averaging 40/h
    07:30 to 08:00  No bottleneck seen

    Corrections (each also applies to the counter's later readings)
    None

    """
  expect_findings(log, findings)
}

test "a dead counter follows its neighbor, which is listed as drift" with scenarios {
  log = """
    time,gate,booth,bay,empty
    2027-01-08 06:00,50,70,9,yes
    2027-01-08 06:30,56,70,15,
    2027-01-08 07:00,59,70,18,yes
    """
  findings = """
    2027-01-08, 06:00 to 07:00: 9 trucks through the gate
    No queue was seen
    No wait was seen

    What held things up
    06:00 to 07:00  No bottleneck seen

    Corrections (each also applies to the counter's later readings)
    06:00  gate -50 (starting value)
    06:00  booth -70 (starting value)
    06:00  bay -9 (starting value)
    06:30  booth +6 (drift)
    07:00  booth +3 (drift)

    """
  expect_findings(log, findings)
}
