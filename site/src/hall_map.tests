// Where the Check-in hall's settings belong on its map. This is worked out apart from chart.stet,
// which it checks.
import ./kiosk { Point }

// The map runs from -5° to 50° and from 85 to 135 cm, over 436 units each way.
pub fn on_map(centimeters: F64, degrees: F64) -> Point {
  Point { x: 52.0 + (degrees + 5.0) / 55.0 * 436.0, y: 448.0 - (centimeters - 85.0) / 50.0 * 436.0 }
}

// The `transform` of a mark that's on that setting.
pub fn moved_to(centimeters: F64, degrees: F64) -> Text {
  point = on_map(centimeters, degrees)
  "translate({point.x.round_to(1)} {point.y.round_to(1)})"
}

expect moved_to(105.0, 20.0) == "translate(250.2 273.6)"
