// The part of the room that the side view shows. The picture is in centimeters, with y going down.
import ./kiosk { Point }
import ./plan { Plan, Setting }
import ./units { cm }

pub fn in_cm(length: Int) -> F64 { F64(length) / F64(cm) }

pub fn drawn(point: Point) -> Point {
  Point { x: (point.x / F64(cm)).round_to(1) + 0.0, y: 0.0 - (point.y / F64(cm)).round_to(1) }
}

pub fn drawn_points(points: [Point]) -> Text {
  points.map(drawn).map(it => "{it.x},{it.y}").join(" ")
}

// A square, of which the bottom twentieth is under the floor.
pub data Frame { left: F64, size: F64 }

pub fn Frame.top(self) -> F64 { -@size * 0.95 }
pub fn Frame.right(self) -> F64 { @left + @size }

// How far to the right of an eye its head ends, with a little to spare.
pub const name_offset = 24.0

// About one pixel, for labels and marks that shouldn't shrink as the room grows.
pub fn Frame.pixel(self) -> F64 { @size / 520.0 }

pub fn Frame.around(plan: Plan, setting: Setting, shows_light: Bool) -> Frame {
  // Allowing for every hole keeps the picture still while someone tries them.
  highest = max(plan.mount.holes.max() else 0, setting.height)
  half_screen = plan.screen.height / 2
  var left = -80.0, heads = 0.0, top = in_cm(highest + half_screen) + 15.0
  for traveler in plan.travelers {
    heads = max(heads, in_cm(max(plan.shelf.depth, half_screen) + traveler.gap) + name_offset)
    top = max(top, in_cm(traveler.eye_height) + 15.0)
  }

  var right = heads + 46.0
  if shows_light {
    left = min(left, in_cm(plan.light.distance - plan.light.width / 2) - 25.0)
    right = max(right, in_cm(plan.light.distance + plan.light.width / 2) + 25.0)
    top = max(top, in_cm(plan.light.height))
  }

  // Labels grow with the picture, so the measures on the left and the names on the right each need
  // a share of it.
  (for_measures, for_names) = (0.17, 0.27)
  size = max(
    max(max(right - left, top * 1.12), (heads + 36.0) / (1.0 - for_measures - for_names)),
    max((right + 36.0) / (1.0 - for_measures), (heads - left) / (1.0 - for_names)),
  )

  (left, right) = (min(left, -36.0 - size * for_measures), max(right, heads + size * for_names))
  Frame { left: (left + right - size) / 2.0, size }
}

// The viewBox of a small picture of one traveler. They all get the same one, so that they compare.
pub fn box_for_one(plan: Plan, setting: Setting) -> Text {
  half_screen = in_cm(plan.screen.height / 2)
  left = -max(half_screen, 25.0) - 15.0
  var right = 0.0, top = in_cm(max(plan.mount.holes.max() else 0, setting.height)) + half_screen
  for traveler in plan.travelers {
    right = max(right, max(in_cm(plan.shelf.depth), half_screen) + in_cm(traveler.gap) + 50.0)
    top = max(top, in_cm(traveler.eye_height))
  }

  "{left} {-top - 15.0} {right - left} {top + 15.0}"
}

// Moves labels, which are in order from the top, until they don't overlap and none is below
// `lowest`.
pub fn spread_out(take ys: List<F64>, line_height: F64, lowest: F64) -> List<F64> {
  for i in 1..ys.size { ys[i] = max(ys[i], ys[i - 1] + line_height) }
  for i in 0..ys.size {
    ys[i] = min(ys[i], lowest - line_height * F64(ys.size - 1 - i))
  }

  ys
}

expect spread_out([0.0, 0.0, 15.0, 50.0], 10.0, 60.0) == [0.0, 10.0, 20.0, 50.0]
expect spread_out([0.0, 50.0, 50.0, 50.0], 10.0, 60.0) == [0.0, 40.0, 50.0, 60.0]
