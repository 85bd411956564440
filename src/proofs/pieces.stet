// The straight pieces of a curve, and the proof that a truck passes on one of them.
part of passings

// Whether the truck passes after the reading before `row`, and by the one at `row`.
pub spec fn is_on_piece(curves: Curves, checkpoint: Checkpoint, truck: Int, row: Int) -> Bool {
  0 <= row <= curves.points.size
    and (row == 0 or curves.points[row - 1].counts.at(checkpoint) < truck)
    and (row == curves.points.size or truck <= curves.points[row].counts.at(checkpoint))
}

// A piece of a curve, on which truck `count + nth` passes at `start + nth * length / trucks`.
pub spec data Piece { count: Int, trucks: Int, start: Int, length: Int }

pub spec fn time_on(piece: Piece, truck: Int) -> Int {
  if piece.trucks <= 0 { return piece.start }
  piece.start + (truck - piece.count) * piece.length / piece.trucks
}

// The pieces before the log and after it take no time.
pub spec fn piece_at(curves: Curves, checkpoint: Checkpoint, row: Int) -> Piece {
  points = curves.points
  if not (0 < row <= points.size) { return Piece { count: 0, trucks: 1, start: 0, length: 0 } }
  before = points[row - 1]
  count = before.counts.at(checkpoint)
  start = 1000 * (before.reading.time - points[0].reading.time)
  if row == points.size { return Piece { count, trucks: 1, start, length: 0 } }
  Piece {
    count,
    trucks: points[row].counts.at(checkpoint) - count,
    start,
    length: 1000 * (points[row].reading.time - before.reading.time),
  }
}

pub proof fn passes_on_piece(curves: Curves, checkpoint: Checkpoint, truck: Int, row: Int) {
  require is_on_piece(curves, checkpoint, truck, row)
  claim passes_at(curves, checkpoint, truck) == time_on(piece_at(curves, checkpoint, row), truck)

  prove every earlier in 0..row { curves.points[earlier].counts.at(checkpoint) < truck }
  prove (curves.points.find_where(point => point.counts.at(checkpoint) >= truck)
      else curves.points.size)
    == row
}
