// Where each setting is drawn on the map.
import ./kiosk { Point }
import ./plan { Mount, Setting }
import ./survey { Bounds }
import ./units { Limits, Unit }

// The picture is a square, and the plot leaves room in it for the axes.
pub const chart_size = 500.0
pub const plot_left = 52.0
pub const plot_top = 12.0
pub const plot_size = 436.0
pub const plot_bottom = plot_top + plot_size

pub fn chart_x(bounds: Bounds, tilt: Int) -> F64 {
  (plot_left + F64(tilt - bounds.tilts.low) / bounds.tilts.span() * plot_size).round_to(1)
}

pub fn chart_y(bounds: Bounds, height: Int) -> F64 {
  (plot_bottom - F64(height - bounds.heights.low) / bounds.heights.span() * plot_size).round_to(1)
}

pub fn chart_point(bounds: Bounds, setting: Setting) -> Point {
  Point { x: chart_x(bounds, setting.tilt), y: chart_y(bounds, setting.height) }
}

pub fn chart_path(bounds: Bounds, lines: [List<Setting>]) -> Text {
  var path = ""
  for line in lines {
    for i, setting in line {
      point = chart_point(bounds, setting)
      path.add("{if i == 0 { "M" } else { " " }}{point.x},{point.y}")
    }
  }

  path
}

// How far apart the mount's dots usually are, across or down, whichever is less.
pub fn dot_spacing(bounds: Bounds, mount: Mount) -> F64 {
  min(
    usual_gap(mount.stops.map(it => Int(it)), bounds.tilts),
    usual_gap(mount.holes.map(it => Int(it)), bounds.heights),
  )
}

// It's the median, so that two stops that happen to be close don't shrink every dot.
fn usual_gap(stops: [Int], range: Limits) -> F64 {
  rising = stops.sorted()
  gaps =
    List.filled_by(rising.size - 1, i => rising[i + 1] - rising[i]).filter(it => it > 0).sorted()
  if gaps.is_empty() { plot_size } else { F64(gaps[gaps.size / 2]) / range.span() * plot_size }
}

expect usual_gap([50, 0, 1, 100, 100], Limits { low: 0, high: 436 }).is_near(49.0, 1e-9)
expect usual_gap([7], Limits { low: 0, high: 10 }) == plot_size

// Round numbers of the unit, for an axis.
pub fn ticks(range: Limits, unit: Unit) -> List<Int> {
  fitting = [2, 5, 10].first_where(step => range.high - range.low <= 9 * step * unit.size)
  step = (fitting else 20) * unit.size
  first = range.low.ceil_div(step)
  List.filled_by(range.high.floor_div(step) - first + 1, i => (first + i) * step)
}

expect ticks(Limits { low: -500, high: 5000 }, :degrees) == [0, 1000, 2000, 3000, 4000, 5000]
expect ticks(Limits { low: 8500, high: 13500 }, :inches) == [8890, 10160, 11430, 12700]
