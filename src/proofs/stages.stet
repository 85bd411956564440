// What the proof of `correct` carries from one stage of the work to the next.
part of curves

spec fn is_only_leveled(stages: Stages) -> Bool {
  stages.mended == stages.read and stages.ordered == stages.leveled
}

spec fn shift(stages: Stages, checkpoint: Checkpoint) -> Int {
  stages.ordered.at(checkpoint) - stages.read.at(checkpoint)
}

spec fn needs_only_a_shift(
  readings: [Reading],
  gate: [Mended],
  booth: [Mended],
  bay: [Mended],
  leveled: [Leveled],
) -> Bool {
  readings.size == gate.size == booth.size == bay.size == leveled.size
    and every row, reading in readings {
      counts = leveled[row].counts
      gate[row].count == reading.counts.gate
        and booth[row].count == reading.counts.booth
        and bay[row].count == reading.counts.bay
        and counts.gate >= counts.booth >= counts.bay
        and every checkpoint: Checkpoint {
          counts.at(checkpoint) - reading.counts.at(checkpoint)
            == leveled[0].counts.at(checkpoint) - readings[0].counts.at(checkpoint)
        }
    }
}

proof fn drift_carries_over(
  readings: [Reading],
  samples: [Sample],
  leveled: [Leveled],
  points: [Point],
) {
  require readings.size == samples.size == leveled.size == points.size
  require drift.stretches_have_sure_queues(leveled, samples)
  require every row, point in points {
    point.reading == readings[row]
      and samples[row].is_empty == readings[row].is_empty
      and point.counts == in_order(leveled[row].counts)
      and point.bay_held_back == leveled[row].counts.bay - point.counts.bay
  }

  claim if every row, point in points {
    samples[row].counts == readings[row].counts
      and samples[row].fell == [false; 3]
      and point.least_queues == leveled[row].least_queues
  } {
    every row, point in points {
      every from in 0..row {
        every to in row + 1..readings.size {
          if is_between(readings, from, row, to) {
            has_queues_less_drift(point, readings[from].counts, readings[to].counts)
          }
        }
      }
    }
  }
}

proof fn totals_carry_over(
  samples: [Sample],
  leveled: [Leveled],
  points: [Point],
  first_empty: Int,
  last_empty: Int,
) {
  require samples.size == leveled.size == points.size, 0 <= first_empty <= last_empty < points.size
  require drift.stretches_have_sure_queues(leveled, samples)
  require every row, sample in samples {
    if sample.is_empty { first_empty <= row <= last_empty }
  }

  require every row in first_empty..=last_empty {
    every stop: Stop {
      points[row].least_queues.at(stop) <= max(leveled[row].least_queues.at(stop), 0)
    }
  }

  claim are_within_sure_queues(points, samples)
}
