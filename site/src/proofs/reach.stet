// Why squaring twice measures a path over an edge, and why the far corner's path is the longest.
part of touch_area

spec fn fits_twice_squared(square: Int, length: Int, budget: Int) -> Bool {
  opaque

  left = budget - square - length * length
  left >= 0 and 4 * square * (length * length) <= left * left
}

// Any whole number on one side of the root gives a path on that side of the true one.
proof fn squaring_is_exact(square: Int, length: Int, budget: Int, whole: Int) {
  require square >= 0, length >= 0, whole >= 0

  spec fits = fits_twice_squared(square, length, budget)
  spec whole_fits = (whole + length) * (whole + length) <= budget
  claim if fits and whole * whole <= square { whole_fits }
  claim if whole_fits and whole * whole >= square { fits }

  (left, cross) = (budget - square - length * length, 2 * whole * length)
  if left >= 0 { squares_keep_order(cross, left) }
}

proof fn shorter_path_fits(square: Int, near: Int, far: Int, more: Int, less: Int) {
  require square >= 0, 0 <= near <= far, less <= more
  claim if fits_twice_squared(square, far, less) { fits_twice_squared(square, near, more) }

  left = less - square - far * far
  if left >= 0 { squares_keep_order(left, more - square - near * near) }
}

proof fn far_corner_is_hardest(area: Area, shoulder: Place, reach: Extent, spot: Spot) {
  require area.has(spot), shoulder.out < 0

  spec corner = area.farthest_corner(shoulder)
  claim if area.can_touch(shoulder, reach, corner) { area.can_touch(shoulder, reach, spot) }

  edge = area.nearer_edge(shoulder)
  shorter_path_fits(
    (shoulder.up - edge) * (shoulder.up - edge) + shoulder.out * shoulder.out,
    (spot.up - edge).abs(),
    (corner.up - edge).abs(),
    reach * reach - spot.across * spot.across,
    reach * reach - corner.across * corner.across,
  )
}

proof fn squares_keep_order(a: Int, b: Int) {
  require a >= 0, b >= 0
  claim (a <= b) == (a * a <= b * b)
}
