import random
import test_tabs { BrowserTab, css }
import ./fixtures { hall }
import ./hall_map { point_at, press }
import ./page_helpers { open_with, outcome, shown, try_at }

with test_tabs

fn scroll_until_map_shows(tab: BrowserTab, window_height: Int) {
  map = tab.bounding_box(css(".map"))
  tab.scroll_by(css("h1"), 0.0, (map.y + map.height - F64(window_height)).ceil())
}

fn map_top(tab: BrowserTab) -> F64 { tab.bounding_box(css(".map")).y }

test "in one column, a click or a tap tries its dot, and the map stays where it was" {
  set_time_limit(120s)
  (width, height) = each((960, 1000), (600, 900), (390, 800))
  tab = open_with(hall, window: (width, height))
  scroll_until_map_shows(tab, height)
  top = map_top(tab)
  expect (top + tab.bounding_box(css(".map")).height).is_near(F64(height), 1.0)
  press(tab, 120, 30, is_tap: width < 500)
  expect outcome(tab) == "120 cm, 30° tilt: Leaves out Maya" and map_top(tab).is_near(top, 1.0)
  press(tab, 110, 20, is_tap: width < 500)
  expect outcome(tab) == "110 cm, 20° tilt: Suits everyone" and map_top(tab).is_near(top, 1.0)
}

test "in any window, and even at the ends of its scroll, trying a dot doesn't move the map" {
  set_time_limit(120s)

  // The whole map shows in each, or the test's own pointer would scroll to it.
  (width, height, scroll) = each(
    (390, 800, 900.0),
    (600, 2400, 0.0),
    (960, 1000, 1100.0),
    (960, 1200, 9000.0),
    (1440, 900, 0.0),
    (1440, 1400, 9000.0),
  )

  // This leaves out everyone, so the page starts long, and the first dot shortens it.
  tab = open_with(hall, window: (width, height))
  try_at(tab, 90, 0)
  tab.scroll_by(css("h1"), 0.0, scroll)
  top = map_top(tab)
  var dice = random.new(u64(width))
  drawn = List.filled_by(5, _ => (90 + 5 * dice.below(5), 10 * dice.below(5)))
  for (centimeters, degrees) in [(105, 20)] + drawn {
    press(tab, centimeters, degrees, is_tap: dice.below(2) == 0)
    expect shown(tab) == "{centimeters} cm, {degrees}° tilt" and map_top(tab).is_near(top, 1.0)
  }
}

test "in one column, a drag follows the pointer over a map that keeps still" {
  set_time_limit(120s)
  tab = open_with(hall, window: (960, 1000))
  scroll_until_map_shows(tab, 1000)
  top = map_top(tab)
  point_at(tab, 110.0, 20.0)
  tab.pointer_down()
  for (centimeters, degrees) in [(130, 40), (90, 0), (105, 20), (110, 20)] {
    point_at(tab, F64(centimeters), F64(degrees))
    expect shown(tab) == "{centimeters} cm, {degrees}° tilt" and map_top(tab).is_near(top, 1.0)
  }

  tab.pointer_up()
  expect shown(tab) == "110 cm, 20° tilt"
}
