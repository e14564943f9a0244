import random
import test_tabs { BrowserTab, css, open_blank_tab, open_tab, wait }
import ./examples { Example }
import ./fixtures { hall, simple }
import ./hall_map { on_map }
import ./page_helpers {
  enter, headline, open_example, open_with, saved_plan, shown, try_at, try_height, try_tilt,
}
import ./plan { Plan }
import ./units { cm, degree }

with test_tabs

fn point_at(tab: BrowserTab, centimeters: F64, degrees: F64) {
  Point { x, y } = on_map(centimeters, degrees)
  tab.point_at(css(".map"), x, y)
}

test "a drag on the map tries settings, and snaps to a dot, but the suggestion stays" {
  tab = open_tab("/")
  tab.resize(1440, 1000)
  point_at(tab, 112.5, 16.0)
  tab.pointer_down()
  expect shown(tab) == "112.5 cm, 16° tilt"
  point_at(tab, 136.0, -7.0)
  expect shown(tab) == "135 cm, -5° tilt"
  point_at(tab, 110.6, 20.6)
  tab.pointer_up()
  point_at(tab, 95.0, 40.0)
  expect shown(tab) == "110 cm, 20° tilt" and tab.attribute(css(".cursor"), "cy") == "230"
  expect headline(tab) == "Mount it 105 cm high, tilted 20°"
  tab.click("Back to the ★")
  expect shown(tab) == "105 cm, 20° tilt"
}

test "a tap tries a setting, and a touch that turns into a scroll doesn't" {
  tab = open_blank_tab()
  tab.add_touch_screen()
  tab.resize(1440, 1000)
  tab.visit("/")
  Point { x, y } = on_map(120.0, 30.0)
  tab.finger_down(css(".map"), x, y)
  tab.cancel_touch()
  expect shown(tab) == "105 cm, 20° tilt"
  tab.finger_down(css(".map"), x, y)
  tab.finger_up()
  expect shown(tab) == "120 cm, 30° tilt"
}

test "the sliders move in half units" {
  tab = open_tab("/")
  expect tab.value("Try a height") == "210"
  tab.type("Try a tilt", "31")
  tab.click("in")
  expect tab.value("Try a height") == "82"
  tab.type("Try a height", "89")
  expect shown(tab) == "44.5 in, 15.5° tilt"
}

test "a trial lasts through an edit, unless that takes it off the map" {
  tab = open_tab("/")
  enter(tab, "Hole heights (cm)", "105, 160")
  try_height(tab, 155.0)
  enter(tab, "Width (cm)", "33")
  expect shown(tab) == "155 cm, 20° tilt"
  enter(tab, "Hole heights (cm)", "105")
  expect shown(tab) == "105 cm, 20° tilt"
}

test "picking the suggestion, or opening an example, ends a trial" {
  tab = open_tab("/")
  try_tilt(tab, 15.5)
  try_tilt(tab, 20.0)
  enter(tab, "Hole heights (cm)", "110")
  expect shown(tab) == "110 cm, 20° tilt"
  try_tilt(tab, 15.5)
  open_example(tab, "Check-in hall")
  expect shown(tab) == "105 cm, 20° tilt"
}

test "the keyboard can try a hole that's between two half centimeters" {
  tab = open_tab("/")
  enter(tab, "Hole heights (cm)", "105, 105.3")
  expect shown(tab) == "105.3 cm, 20° tilt"
  tab.press_in("Try a height", "right")
  expect shown(tab) == "105.5 cm, 20° tilt"
  tab.press_in("Try a height", "left")
  expect shown(tab) == "105.3 cm, 20° tilt"
}

// What a slider's own label says, as a key is pressed over and over.
fn walk(tab: BrowserTab, slider: Str, key: Str, presses: Int) -> List<Text> {
  var seen = List<Text>()
  for _ in 0..presses {
    tab.press_in(slider, key)
    seen.push(tab.attribute(slider, "aria-valuetext") else panic("a slider has a value"))
  }

  seen
}

test "the arrow keys stop at every hole and tilt stop, both ways and in either unit" {
  set_time_limit(120s)
  var dice = random.new(u64(each(0..2)))
  unit = each(Unit.centimeters, Unit.inches)
  mount = Mount {
    holes: List.filled_by(4, _ => 110 * cm + dice.below(2 * cm)),
    stops: List.filled_by(4, _ => 10 * degree + dice.below(2 * degree)),
  }

  tab = open_with(Plan { ..simple, mount })
  tab.click(unit.symbol)
  sliders = [
    ("Try a height", mount.holes.map(it => unit.show(it))),
    ("Try a tilt", mount.stops.map(it => Unit.degrees.show(it))),
  ]

  for (slider, wanted) in sliders {
    _ = walk(tab, slider, "down", 8)
    for key in ["right", "left"] {
      seen = walk(tab, slider, key, 16)
      expect wanted.all(it => seen.has(it))
    }
  }
}

fn scroll_until_map_shows(tab: BrowserTab, window_height: Int) {
  map = tab.bounding_box(css(".map"))
  tab.scroll_by(css("h1"), 0.0, (map.y + map.height - F64(window_height)).ceil())
}

fn press(tab: BrowserTab, centimeters: Int, degrees: Int, is_tap: Bool = false) {
  Point { x, y } = on_map(F64(centimeters), F64(degrees))
  if is_tap {
    tab.finger_down(css(".map"), x, y)
    tab.finger_up()
  } else {
    tab.point_at(css(".map"), x, y)
    tab.pointer_down()
    wait(100ms)
    tab.pointer_up()
  }
}

fn outcome(tab: BrowserTab) -> Text { "{shown(tab)}: {tab.texts(css(".badge")).join(", ")}" }

fn map_top(tab: BrowserTab) -> F64 { tab.bounding_box(css(".map")).y }

test "in one column, a click or a tap tries its dot, and the map stays where it was" {
  set_time_limit(120s)
  (width, height) = each((960, 1000), (600, 900), (390, 800))
  tab = open_with(hall, window: (width, height))
  scroll_until_map_shows(tab, height)
  top = map_top(tab)
  expect (top + tab.bounding_box(css(".map")).height).is_near(F64(height), 1.0)
  press(tab, 120, 30, is_tap: width < 500)
  expect outcome(tab) == "120 cm, 30° tilt: Leaves out Maya" and map_top(tab).is_near(top, 1.0)
  press(tab, 110, 20, is_tap: width < 500)
  expect outcome(tab) == "110 cm, 20° tilt: Suits everyone" and map_top(tab).is_near(top, 1.0)
}

test "a click straight after typing enters the figure, and tries the dot that it began on" {
  set_time_limit(120s)
  (plan, depth, verdict) =
    each((Example.bag_shelf.plan(), 22, "Suits everyone"), (hall, 36, "Leaves out Maya and Jonas"))

  tab = open_with(plan, window: (1440, 900))
  wait(1s)
  tab.type("Shelf depth (cm)", "{depth}")
  press(tab, 110, 20)
  expect saved_plan(tab).shelf.depth == depth * cm
  expect outcome(tab) == "110 cm, 20° tilt: {verdict}"
}

test "in any window, and even at the ends of its scroll, trying a dot doesn't move the map" {
  set_time_limit(120s)

  // The whole map shows in each, or the test's own pointer would scroll to it.
  (width, height, scroll) = each(
    (390, 800, 900.0),
    (600, 2400, 0.0),
    (960, 1000, 1100.0),
    (960, 1200, 9000.0),
    (1440, 900, 0.0),
    (1440, 1400, 9000.0),
  )

  // This leaves out everyone, so the page starts long, and the first dot shortens it.
  tab = open_with(hall, window: (width, height))
  try_at(tab, 90, 0)
  tab.scroll_by(css("h1"), 0.0, scroll)
  top = map_top(tab)
  var dice = random.new(u64(width))
  drawn = List.filled_by(5, _ => (90 + 5 * dice.below(5), 10 * dice.below(5)))
  for (centimeters, degrees) in [(105, 20)] + drawn {
    press(tab, centimeters, degrees, is_tap: dice.below(2) == 0)
    expect shown(tab) == "{centimeters} cm, {degrees}° tilt" and map_top(tab).is_near(top, 1.0)
  }
}

type Hand = steady | shaky | finger

test "whatever a press enters first, it tries the dot that it began on" {
  set_time_limit(120s)

  // The first moves the answer off the dot, and the second redraws the map to another scale.
  (field, typed, centimeters, degrees) =
    each(("Shelf depth (cm)", "36", 105, 20), ("Hole heights (cm)", "60, 110, 160", 120, 30))
  hand = each(Hand.all)
  tab = open_with(hall, window: (1440, 900))
  tab.type(field, typed)
  if hand == :shaky {
    Point { x, y } = on_map(F64(centimeters), F64(degrees))
    map = tab.bounding_box(css(".map"))
    (left, top) = (map.x + x * map.width / 500.0, map.y + y * map.height / 500.0)
    tab.point_at(css("html"), left, top)
    tab.pointer_down()
    tab.point_at(css("html"), left + 1.0, top + 2.0)
    tab.pointer_up()
  } else {
    press(tab, centimeters, degrees, is_tap: hand == :finger)
  }

  expect saved_plan(tab) != hall and shown(tab) == "{centimeters} cm, {degrees}° tilt"
}

test "in one column, a drag follows the pointer over a map that keeps still" {
  set_time_limit(120s)
  tab = open_with(hall, window: (960, 1000))
  scroll_until_map_shows(tab, 1000)
  top = map_top(tab)
  point_at(tab, 110.0, 20.0)
  tab.pointer_down()
  for (centimeters, degrees) in [(130, 40), (90, 0), (105, 20), (110, 20)] {
    point_at(tab, F64(centimeters), F64(degrees))
    expect shown(tab) == "{centimeters} cm, {degrees}° tilt" and map_top(tab).is_near(top, 1.0)
  }

  tab.pointer_up()
  expect shown(tab) == "110 cm, 20° tilt"
}

test "a click after Enter goes by the map as it then is, and may land on a mark that it removes" {
  set_time_limit(120s)
  tab = open_with(hall, window: (1440, 1400))
  point_at(tab, 110.0, 20.0)
  enter(tab, "Shelf depth (cm)", "36")
  press(tab, 110, 20)
  expect shown(tab) == "110 cm, 20° tilt"

  // Kiosk A's letter is over this setting, and goes with the ways.
  wait(1s)
  tab.type("Shelf depth (cm)", "22")
  point_at(tab, 92.5, 0.0)
  tab.pointer_down()
  tab.pointer_up()
  expect shown(tab) == "92.5 cm, 0° tilt" and tab.count(css(".kiosk-mark")) == 0
}
