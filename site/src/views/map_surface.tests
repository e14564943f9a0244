import test_tabs { css, open_blank_tab, open_tab, wait }
import ../examples { Example }
import ../fixtures { hall }
import ../hall_map { on_map, point_at, press }
import ../page_helpers { enter, headline, open_with, outcome, saved_plan, shown }
import ../units { cm }

with test_tabs

test "a drag on the map tries settings, and snaps to a dot, but the suggestion stays" {
  tab = open_tab("/")
  tab.resize(1440, 1000)
  point_at(tab, 112.5, 16.0)
  tab.pointer_down()
  expect shown(tab) == "112.5 cm, 16° tilt"
  point_at(tab, 136.0, -7.0)
  expect shown(tab) == "135 cm, -5° tilt"
  point_at(tab, 110.6, 20.6)
  tab.pointer_up()
  point_at(tab, 95.0, 40.0)
  expect shown(tab) == "110 cm, 20° tilt" and tab.attribute(css(".cursor"), "cy") == "230"
  expect headline(tab) == "Mount it 105 cm high, tilted 20°"
  tab.click("Back to the ★")
  expect shown(tab) == "105 cm, 20° tilt"
}

test "a tap tries a setting, and a touch that turns into a scroll doesn't" {
  tab = open_blank_tab()
  tab.add_touch_screen()
  tab.resize(1440, 1000)
  tab.visit("/")
  Point { x, y } = on_map(120.0, 30.0)
  tab.finger_down(css(".map"), x, y)
  tab.cancel_touch()
  expect shown(tab) == "105 cm, 20° tilt"
  tab.finger_down(css(".map"), x, y)
  tab.finger_up()
  expect shown(tab) == "120 cm, 30° tilt"
}

test "the right mouse button tries nothing" {
  tab = open_with(hall, window: (1440, 1000))
  Point { x, y } = on_map(120.0, 30.0)
  dot = css(".dot[cx='{x.round_to(1)}'][cy='{y.round_to(1)}']")
  tab.right_click(dot)
  expect shown(tab) == "105 cm, 20° tilt" and not tab.is_visible("Back to the ★")
  tab.click(dot)
  expect shown(tab) == "120 cm, 30° tilt"
}

test "a click straight after typing enters the figure, and tries the dot that it began on" {
  set_time_limit(120s)
  (plan, depth, verdict) =
    each((Example.bag_shelf.plan(), 22, "Suits everyone"), (hall, 36, "Leaves out Maya and Jonas"))

  tab = open_with(plan, window: (1440, 900))
  wait(1s)
  tab.type("Shelf depth (cm)", "{depth}")
  press(tab, 110, 20)
  expect saved_plan(tab).shelf.depth == depth * cm
  expect outcome(tab) == "110 cm, 20° tilt: {verdict}"
}

type Hand = steady | shaky | finger

test "whatever a press enters first, it tries the dot that it began on" {
  set_time_limit(120s)

  // The first moves the answer off the dot, and the second redraws the map to another scale.
  (field, typed, centimeters, degrees) =
    each(("Shelf depth (cm)", "36", 105, 20), ("Hole heights (cm)", "60, 110, 160", 120, 30))
  hand = each(Hand.all)
  tab = open_with(hall, window: (1440, 900))
  tab.type(field, typed)
  if hand == :shaky {
    Point { x, y } = on_map(F64(centimeters), F64(degrees))
    map = tab.bounding_box(css(".map"))
    (left, top) = (map.x + x * map.width / 500.0, map.y + y * map.height / 500.0)
    tab.point_at(css("html"), left, top)
    tab.pointer_down()
    tab.point_at(css("html"), left + 1.0, top + 2.0)
    tab.pointer_up()
  } else {
    press(tab, centimeters, degrees, is_tap: hand == :finger)
  }

  expect saved_plan(tab) != hall and shown(tab) == "{centimeters} cm, {degrees}° tilt"
}

test "a click after Enter goes by the map as it then is, and may land on a mark that it removes" {
  set_time_limit(120s)
  tab = open_with(hall, window: (1440, 1400))
  point_at(tab, 110.0, 20.0)
  enter(tab, "Shelf depth (cm)", "36")
  press(tab, 110, 20)
  expect shown(tab) == "110 cm, 20° tilt"

  // Kiosk A's letter is over this setting, and goes with the ways.
  wait(1s)
  tab.type("Shelf depth (cm)", "22")
  point_at(tab, 92.5, 0.0)
  tab.pointer_down()
  tab.pointer_up()
  expect shown(tab) == "92.5 cm, 0° tilt" and tab.count(css(".kiosk-mark")) == 0
}
