import random
import test_tabs { BrowserTab, css, open_blank_tab, open_tab }
import ./fixtures { simple }
import ./page_helpers { enter, open_with }
import ./plan { Plan }
import ./units { cm, degree }

with test_tabs

// The hall's map runs from -5° to 50° and from 85 to 135 cm.
fn on_map(centimeters: F64, degrees: F64) -> (F64, F64) {
  x = 52.0 + (degrees + 5.0) / 55.0 * 436.0
  y = 448.0 - (centimeters - 85.0) / 50.0 * 436.0
  (x, y)
}

fn point_at(tab: BrowserTab, centimeters: F64, degrees: F64) {
  (x, y) = on_map(centimeters, degrees)
  tab.point_at(css(".map"), x, y)
}

fn shown(tab: BrowserTab) -> Text { tab.texts(css(".measure")).join(", ") }

test "a drag on the map tries settings, and snaps to a dot, but the suggestion stays" {
  tab = open_tab("/")
  tab.resize(1440, 1000)
  point_at(tab, 112.5, 16.0)
  tab.pointer_down()
  expect shown(tab) == "112.5 cm, 16° tilt"
  point_at(tab, 136.0, -7.0)
  expect shown(tab) == "135 cm, -5° tilt"
  point_at(tab, 110.6, 20.6)
  tab.pointer_up()
  point_at(tab, 95.0, 40.0)
  expect shown(tab) == "110 cm, 20° tilt" and tab.attribute(css(".cursor"), "cy") == "230"
  expect tab.texts(css(".answer h2")) == ["Mount it 105 cm high, tilted 20°"]
  tab.click("Back to the ★")
  expect shown(tab) == "105 cm, 20° tilt"
}

test "a tap tries a setting, and a touch that turns into a scroll doesn't" {
  tab = open_blank_tab()
  tab.add_touch_screen()
  tab.resize(1440, 1000)
  tab.visit("/")
  (x, y) = on_map(120.0, 30.0)
  tab.finger_down(css(".map"), x, y)
  tab.cancel_touch()
  expect shown(tab) == "105 cm, 20° tilt"
  tab.finger_down(css(".map"), x, y)
  tab.finger_up()
  expect shown(tab) == "120 cm, 30° tilt"
}

test "the sliders move in half units" {
  tab = open_tab("/")
  expect tab.value("Try a height") == "210"
  tab.type("Try a tilt", "31")
  tab.click("in")
  expect tab.value("Try a height") == "82"
  tab.type("Try a height", "89")
  expect shown(tab) == "44.5 in, 15.5° tilt"
}

test "a trial lasts through an edit, unless that takes it off the map" {
  tab = open_tab("/")
  enter(tab, "Hole heights (cm)", "105, 160")
  tab.type("Try a height", "310")
  enter(tab, "Width (cm)", "33")
  expect shown(tab) == "155 cm, 20° tilt"
  enter(tab, "Hole heights (cm)", "105")
  expect shown(tab) == "105 cm, 20° tilt"
}

test "picking the suggestion, or opening an example, ends a trial" {
  tab = open_tab("/")
  tab.type("Try a tilt", "31")
  tab.type("Try a tilt", "40")
  enter(tab, "Hole heights (cm)", "110")
  expect shown(tab) == "110 cm, 20° tilt"
  tab.type("Try a tilt", "31")
  tab.click("Examples")
  tab.click("Check-in hall")
  expect shown(tab) == "105 cm, 20° tilt"
}

test "the keyboard can try a hole that's between two half centimeters" {
  tab = open_tab("/")
  enter(tab, "Hole heights (cm)", "105, 105.3")
  expect shown(tab) == "105.3 cm, 20° tilt"
  tab.press_in("Try a height", "right")
  expect shown(tab) == "105.5 cm, 20° tilt"
  tab.press_in("Try a height", "left")
  expect shown(tab) == "105.3 cm, 20° tilt"
}

// What a slider's own label says, as a key is pressed over and over.
fn walk(tab: BrowserTab, slider: Str, key: Str, presses: Int) -> List<Text> {
  var seen = List<Text>()
  for _ in 0..presses {
    tab.press_in(slider, key)
    seen.push(tab.attribute(slider, "aria-valuetext") else panic("a slider has a value"))
  }

  seen
}

test "the arrow keys stop at every hole and tilt stop, both ways and in either unit" {
  set_time_limit(120s)
  var dice = random.new(u64(each(0..2)))
  unit = each(Unit.centimeters, Unit.inches)
  mount = Mount {
    holes: List.filled_by(4, _ => 110 * cm + dice.below(2 * cm)),
    stops: List.filled_by(4, _ => 10 * degree + dice.below(2 * degree)),
  }

  tab = open_with(Plan { ..simple, mount })
  tab.click(unit.symbol)
  sliders = [
    ("Try a height", mount.holes.map(it => unit.show(it))),
    ("Try a tilt", mount.stops.map(it => Unit.degrees.show(it))),
  ]

  for (slider, wanted) in sliders {
    _ = walk(tab, slider, "down", 8)
    for key in ["right", "left"] {
      seen = walk(tab, slider, key, 16)
      expect wanted.all(it => seen.has(it))
    }
  }
}
