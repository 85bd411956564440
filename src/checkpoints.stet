// The yard's three checkpoints, in the order that a truck passes them.

pub table Checkpoint | title: Str {
  gate               | "Gate"
  booth              | "Paperwork booth"
  bay                | "Inspection bay"
}

// How many trucks have passed each checkpoint.
pub data Counts { gate: Int, booth: Int, bay: Int }

pub const zero = Counts { gate: 0, booth: 0, bay: 0 }

pub fn Counts.at(self, checkpoint: Checkpoint) -> Int {
  // The claim that every correction is listed reads its counts through this.
  claim result == [@gate, @booth, @bay][Int(checkpoint)]

  match checkpoint {
    :gate => @gate
    :booth => @booth
    :bay => @bay
  }
}

pub spec fn none_fell(before: Counts, after: Counts) -> Bool {
  before.gate <= after.gate and before.booth <= after.booth and before.bay <= after.bay
}

pub spec fn all_equal(counts: Counts, count: Int) -> Bool {
  counts.gate == count and counts.booth == count and counts.bay == count
}

// The trucks that have passed one checkpoint since `from`, less those that have passed the next.
// If the yard was empty at `from`, and the counters are right, that's the queue at `now`.
pub spec fn queue_since(from: Counts, now: Counts, stop: Stop) -> Int {
  match stop {
    :booth => (now.gate - from.gate) - (now.booth - from.booth)
    :bay => (now.booth - from.booth) - (now.bay - from.bay)
  }
}

// The checkpoints that have a counter before them, so that their queues can be seen.
pub table Stop | before: Checkpoint | checkpoint: Checkpoint | short_title: Str {
  booth        | :gate              | :booth                 | "Booth"
  bay          | :booth             | :bay                   | "Bay"
}

// A number of trucks at each stop.
pub data Queues { booth: Int, bay: Int }

pub fn Queues.at(self, stop: Stop) -> Int {
  // The claims about who is named read the places and the least queues through this.
  claim result == [@booth, @bay][Int(stop)]

  match stop {
    :booth => @booth
    :bay => @bay
  }
}

// The trucks that are waiting for a stop or being served there.
pub fn Counts.queue(self, stop: Stop) -> Int { @at(stop.before) - @at(stop.checkpoint) }
