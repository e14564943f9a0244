// Turns a press on the map, or of an arrow key, into a setting to try.
import ./chart { chart_point, plot_bottom, plot_left, plot_size }
import ./kiosk { Point, nearest }
import ./plan { Mount, Setting }
import ./survey { Bounds }
import ./units { Limits, Unit }

const snap_distance = 9.0

// A dot that's near enough, or else the nearest setting in half units.
pub fn pick_setting(bounds: Bounds, mount: Mount, unit: Unit, point: Point) -> Setting {
  closest = mount.settings().min_by(setting => chart_point(bounds, setting).distance_to(point))
  if closest is some(dot) and chart_point(bounds, dot).distance_to(point) <= snap_distance {
    return dot
  }

  Setting {
    height: pick_along(bounds.heights, unit, (plot_bottom - point.y) / plot_size),
    tilt: pick_along(bounds.tilts, :degrees, (point.x - plot_left) / plot_size),
  }
}

fn pick_along(range: Limits, unit: Unit, share: F64) -> Int {
  steps = nearest((F64(range.low) + range.span() * share) / F64(unit.half()))
  (steps * unit.half()).clamp(range.low, range.high)
}

pub type Direction = down | up

// The next half unit, or one of the mount's stops if that comes first.
pub fn step_along(range: Limits, unit: Unit, stops: [Int], from: Int, direction: Direction) -> Int {
  // No stop is skipped, and each step goes the right way until the range ends.
  claim every stop in stops { not (min(from, result) < stop < max(from, result)) }
  claim if range.has(from) {
    match direction {
      :up => from < result <= range.high or result == range.high
      :down => range.low <= result < from or result == range.low
    }
  }

  half = unit.half()
  var next = match direction {
    :up => min((from.floor_div(half) + 1) * half, range.high)
    :down => max((from.ceil_div(half) - 1) * half, range.low)
  }

  for stop in stops {
    if min(from, next) < stop < max(from, next) { next = stop }
  }

  next
}
