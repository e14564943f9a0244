// The part of the room that the side view shows. The picture is in centimeters, with y going down.
import ./kiosk { Point }
import ./plan { Plan, Setting }
import ./units { cm }

pub fn in_cm(length: Int) -> F64 { F64(length) / F64(cm) }

// It's rounded to a millimeter, which keeps the markup short.
pub fn drawn(point: Point) -> Point {
  Point { x: (point.x / F64(cm)).round_to(1), y: -(point.y / F64(cm)).round_to(1) }
}

pub fn drawn_points(points: [Point]) -> Text {
  points.map(drawn).map(it => "{it.x},{it.y}").join(" ")
}

// A place that rounds to minus zero is written like any other zero.
expect drawn_points([Point { x: -1.0, y: 1.0 }]) == "0,0"

// A square, of which the bottom twentieth is under the floor.
pub data Frame { left: F64, size: F64 }

pub fn Frame.top(self) -> F64 { -@size * 0.95 }
pub fn Frame.right(self) -> F64 { @left + @size }

// About one pixel, for labels and marks that shouldn't shrink as the room grows.
pub fn Frame.pixel(self) -> F64 { @size / 520.0 }

// How far to the right of an eye its head ends, with a little to spare.
pub const name_offset = 24.0

// How far behind the pivot the measures of height and tilt end.
pub const measures_offset = 36.0

// Clear space beyond the screen or an eye, which is enough for the top of a head.
const headroom = 15.0

// What both pictures have to take in. `top` has its headroom.
data Extent { half_screen: F64, farthest_eye: F64, top: F64 }

// Allowing for every hole and any tilt keeps a picture still while someone tries them.
fn Extent.of(plan: Plan, setting: Setting) -> Extent {
  half_screen = plan.screen.height / 2
  var farthest_eye = 0, top = max(plan.mount.holes.max() else 0, setting.height) + half_screen
  for traveler in plan.travelers {
    farthest_eye = max(farthest_eye, max(plan.shelf.depth, half_screen) + traveler.gap)
    top = max(top, traveler.eye_height)
  }

  Extent {
    half_screen: in_cm(half_screen),
    farthest_eye: in_cm(farthest_eye),
    top: in_cm(top) + headroom,
  }
}

pub fn Frame.around(plan: Plan, setting: Setting, shows_light: Bool) -> Frame {
  (behind_kiosk, behind_heads, beside_light) = (80.0, 46.0, 25.0)
  extent = Extent.of(plan, setting)
  heads = extent.farthest_eye + name_offset
  var left = -behind_kiosk, right = heads + behind_heads, top = extent.top
  if shows_light {
    left = min(left, in_cm(plan.light.distance - plan.light.width / 2) - beside_light)
    right = max(right, in_cm(plan.light.distance + plan.light.width / 2) + beside_light)
    top = max(top, in_cm(plan.light.height))
  }

  // The floor and the ceiling add to the height. Labels grow with the picture, so the measures on
  // the left and the names on the right each need a share of it.
  (with_floor_and_ceiling, for_measures, for_names) = (1.12, 0.17, 0.27)
  bare = max(right - left, top * with_floor_and_ceiling)
  with_measures = (right + measures_offset) / (1.0 - for_measures)
  with_names = (heads - left) / (1.0 - for_names)
  with_both = (heads + measures_offset) / (1.0 - for_measures - for_names)
  size = max(max(bare, with_both), max(with_measures, with_names))
  left = min(left, -measures_offset - size * for_measures)
  right = max(right, heads + size * for_names)
  Frame { left: (left + right - size) / 2.0, size }
}

// The viewBox of a small picture of one traveler. They all get the same one, so that they compare.
// It has no labels, so it only needs room for the stand's foot and the back of a wheelchair.
pub fn box_for_one(plan: Plan, setting: Setting) -> Text {
  (stand_foot, wheelchair_back) = (25.0, 50.0)
  extent = Extent.of(plan, setting)
  left = -max(extent.half_screen, stand_foot) - headroom
  right = extent.farthest_eye + wheelchair_back
  "{left} {-extent.top} {right - left} {extent.top}"
}

// Moves labels, which are in order from the top, until they don't overlap and none is below
// `lowest`.
pub fn spread_out(take ys: List<F64>, line_height: F64, lowest: F64) -> List<F64> {
  for i in 1..ys.size { ys[i] = max(ys[i], ys[i - 1] + line_height) }
  for i in 0..ys.size {
    ys[i] = min(ys[i], lowest - line_height * F64(ys.size - 1 - i))
  }

  ys
}

expect spread_out([0.0, 0.0, 15.0, 50.0], 10.0, 60.0) == [0.0, 10.0, 20.0, 50.0]
expect spread_out([0.0, 50.0, 50.0, 50.0], 10.0, 60.0) == [0.0, 40.0, 50.0, 60.0]
