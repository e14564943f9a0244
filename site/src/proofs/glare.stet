// Why looking at a light's ends and the screen's edges finds all of the glare, and nothing else.
part of touch_area

spec fn is_found(area: Area, eye: Place, a: Place, b: Place) -> Bool {
  area.mirrors_lamp(eye, a)
    or area.mirrors_lamp(eye, b)
    or runs_over(eye, a, b, area.half_height)
    or runs_over(eye, a, b, -area.half_height)
}

proof fn glare_is_real(area: Area, eye: Place, a: Place, b: Place) {
  claim if is_found(area, eye, a, b) { area.mirrors_any_point(eye, a, b) }

  prove area.mirrors_point(eye, a, b, 1, 0) == area.mirrors_lamp(eye, a)
  prove area.mirrors_point(eye, a, b, 0, 1) == area.mirrors_lamp(eye, b)

  // The reflection may run over either edge.
  crossing_is_mirrored(area, eye, a, b, area.half_height)
  crossing_is_mirrored(area, eye, a, b, -area.half_height)
}

// Weighing each end by how far the other misses an edge gives the point that's reflected on it.
proof fn crossing_is_mirrored(area: Area, eye: Place, a: Place, b: Place, edge: Offset) {
  require edge.abs() == area.half_height
  claim if runs_over(eye, a, b, edge) { area.mirrors_any_point(eye, a, b) }

  (of_a, of_b) = (reflection_above(eye, b, edge).abs(), reflection_above(eye, a, edge).abs())
  prove if runs_over(eye, a, b, edge) { area.mirrors_point(eye, a, b, of_a, of_b) }
}

proof fn glare_is_found(area: Area, eye: Place, a: Place, b: Place) {
  claim if area.mirrors_any_point(eye, a, b) { is_found(area, eye, a, b) }

  prove every of_a: Size {
    every of_b: Size {
      if area.mirrors_point(eye, a, b, of_a, of_b) { is_found(area, eye, a, b) }
    }
  } by {
    point_is_found(area, eye, a, b, of_a, of_b)
  }
}

// Slide from a point that glares toward an end that's in front of the glass. Either its reflection
// stays on the touch area all the way, or it leaves over an edge.
proof fn point_is_found(area: Area, eye: Place, a: Place, b: Place, of_a: Size, of_b: Size) {
  require area.mirrors_point(eye, a, b, of_a, of_b)
  claim is_found(area, eye, a, b)

  (top, bottom) = (area.half_height, -area.half_height)
  (a_over, b_over) = (reflection_above(eye, a, top), reflection_above(eye, b, top))
  (a_under, b_under) = (-reflection_above(eye, a, bottom), -reflection_above(eye, b, bottom))
  if of_a > 0 and of_b > 0 {
    leaves_in_front(of_a, of_b, a_over, b_over, a.out, b.out)
    leaves_in_front(of_a, of_b, a_under, b_under, a.out, b.out)
    leaves_in_front(of_b, of_a, b_over, a_over, b.out, a.out)
    leaves_in_front(of_b, of_a, b_under, a_under, b.out, a.out)
  }
}

// `a_past` and `b_past` are how far past one edge each end is reflected.
proof fn leaves_in_front(of_a: Int, of_b: Int, a_past: Int, b_past: Int, a_out: Int, b_out: Int) {
  require of_a > 0, of_b > 0
  require of_a * a_past + of_b * b_past <= 0, of_a * a_out + of_b * b_out > 0
  claim if b_out > 0 and b_past > 0 { a_past < 0 and b_past * a_out - a_past * b_out > 0 }
}
