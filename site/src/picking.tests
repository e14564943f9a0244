import random
import test_tabs { BrowserTab, open_tab }
import ./fixtures { simple }
import ./page_helpers { enter, open_with, shown }
import ./plan { Plan }
import ./units { cm, degree }

with test_tabs

test "the sliders move in half units" {
  tab = open_tab("/")
  expect tab.value("Try a height") == "210"
  tab.type("Try a tilt", "31")
  tab.click("in")
  expect tab.value("Try a height") == "82"
  tab.type("Try a height", "89")
  expect shown(tab) == "44.5 in, 15.5° tilt"
}

test "the keyboard can try a hole that's between two half centimeters" {
  tab = open_tab("/")
  enter(tab, "Hole heights (cm)", "105, 105.3")
  expect shown(tab) == "105.3 cm, 20° tilt"
  tab.press_in("Try a height", "right")
  expect shown(tab) == "105.5 cm, 20° tilt"
  tab.press_in("Try a height", "left")
  expect shown(tab) == "105.3 cm, 20° tilt"
}

// What a slider's own label says, as a key is pressed over and over.
fn walk(tab: BrowserTab, slider: Str, key: Str, presses: Int) -> List<Text> {
  var seen = List<Text>()
  for _ in 0..presses {
    tab.press_in(slider, key)
    seen.push(tab.attribute(slider, "aria-valuetext") else panic("a slider has a value"))
  }

  seen
}

test "the arrow keys stop at every hole and tilt stop, both ways and in either unit" {
  set_time_limit(120s)
  var dice = random.new(u64(each(0..2)))
  unit = each(Unit.centimeters, Unit.inches)
  mount = Mount {
    holes: List.filled_by(4, _ => 110 * cm + dice.below(2 * cm)),
    stops: List.filled_by(4, _ => 10 * degree + dice.below(2 * degree)),
  }

  tab = open_with(Plan { ..simple, mount })
  tab.click(unit.symbol)
  sliders = [
    ("Try a height", mount.holes.map(it => unit.show(it))),
    ("Try a tilt", mount.stops.map(it => Unit.degrees.show(it))),
  ]

  for (slider, wanted) in sliders {
    _ = walk(tab, slider, "down", 8)
    for key in ["right", "left"] {
      seen = walk(tab, slider, key, 16)
      expect wanted.all(it => seen.has(it))
    }
  }
}
