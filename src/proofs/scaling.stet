// What rounding can do to counts that are scaled from one total to another.
part of drift

// `moved` is `count * agreed / total`, to the nearest whole number, with halves going up.
spec fn is_nearest(moved: Int, count: Int, total: Int, agreed: Int) -> Bool {
  opaque

  2 * moved * total - total <= 2 * count * agreed < 2 * moved * total + total
}

proof fn nearest_moves_little(moved: Int, count: Int, total: Int, agreed: Int) {
  require 0 <= count <= total, total > 0, is_nearest(moved, count, total, agreed)
  claim moves_by_at_most(count, moved, agreed - total)
  claim (count != 0 or moved == 0) and (count != total or moved == agreed)
}
