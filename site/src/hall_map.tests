// Where the Check-in hall's settings belong on its map, and how a test presses one.
import test_tabs { BrowserTab, css, wait }
import ./kiosk { Point }

// The map runs from -5° to 50° and from 85 to 135 cm, over 436 units each way. This is worked out
// apart from chart.stet, so that a slip there shows.
pub fn on_map(centimeters: F64, degrees: F64) -> Point {
  Point { x: 52.0 + (degrees + 5.0) / 55.0 * 436.0, y: 448.0 - (centimeters - 85.0) / 50.0 * 436.0 }
}

// The `transform` of a mark that's on that setting.
pub fn moved_to(centimeters: F64, degrees: F64) -> Text {
  point = on_map(centimeters, degrees)
  "translate({point.x.round_to(1)} {point.y.round_to(1)})"
}

expect moved_to(105.0, 20.0) == "translate(250.2 273.6)"

pub fn point_at(tab: BrowserTab, centimeters: F64, degrees: F64) {
  Point { x, y } = on_map(centimeters, degrees)
  tab.point_at(css(".map"), x, y)
}

pub fn press(tab: BrowserTab, centimeters: Int, degrees: Int, is_tap: Bool = false) {
  Point { x, y } = on_map(F64(centimeters), F64(degrees))
  if is_tap {
    tab.finger_down(css(".map"), x, y)
    tab.finger_up()
  } else {
    tab.point_at(css(".map"), x, y)
    tab.pointer_down()
    wait(100ms)
    tab.pointer_up()
  }
}
