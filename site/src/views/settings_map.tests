import test_tabs { BrowserTab, css, open_tab }
import ../examples { Example }
import ../fixtures { encloses, likely_plan }
import ../hall_map { on_map }
import ../kiosk { Point }
import ../page_helpers { enter, headline, open_with, try_height, try_tilt }

with test_tabs

fn is_painted(tab: BrowserTab, selector: Str, centimeters: F64, degrees: F64) -> Bool {
  point = on_map(centimeters, degrees)
  path = tab.attribute(css(selector), "d") else panic("there's no such path")
  path.split('M').list().any(patch => encloses(patch.words().list().map(read_point), point))
}

fn read_point(pair: Str) -> Point {
  numbers = pair.split(',').list().filter_map(it => it.to_float())
  Point { x: numbers[0], y: numbers[1] }
}

test "each part of the map is painted for what happens there" {
  tab = open_tab("/")
  layers = [".shaded", ".zone.need-reach", ".zone.need-sight", ".zone.need-glare"]
  places = [(109.0, 16.0), (125.0, 9.0), (109.0, 10.0), (109.0, 30.0)]
  for i, layer in layers {
    for j, (height, tilt) in places { expect is_painted(tab, layer, height, tilt) == (i == j) }
  }

  // Upright, the screen's bottom edge meets the shelf when its center is at 93.5 cm.
  expect is_painted(tab, ".zone.need-shelf", 93.4, 0.1)
  expect not is_painted(tab, ".zone.need-shelf", 93.6, 0.1)
}

test "four needs have stripes that run their own way, over the room's solid zone" {
  tab = open_tab("/")
  turns = ["reach", "sight", "glare", "shelf"].filter_map(need => {
    tab.attribute(css("#stripes-{need}.need-{need}"), "patternTransform")
  })

  expect turns == ["rotate(45)", "rotate(-45)", "rotate(90)", "rotate(0)"]
  expect tab.count(css(".zone.need-room ~ .zone")) == 4 and tab.count(css(".zone-key")) == 5

  // Nothing in the hall fails on the room, so that has no outline.
  expect tab.count(css(".outline[d^='M']")) == 4
}

test "there's a dot for each of the mount's settings, and a star on the suggestion" {
  tab = open_tab("/")
  expect tab.count(css(".dot")) == 45 and tab.count(css(".dot.passes")) == 3
  expect tab.count(css(".dot.passes[cx='250.2'][cy='230']")) == 1
  expect tab.attribute(css(".star"), "transform") == "translate(250.2 273.6)"
  expect tab.attribute(css(".tilt-tick", text: "20°"), "x") == "250.2"
  expect tab.attribute(css(".height-tick", text: "110"), "y") == "230"
  tab.click("in")
  expect tab.texts(css(".height-tick")) == ["35", "40", "45", "50"]
}

test "with 60 holes and 60 stops, the dots leave nine tenths of the shading bare" {
  set_time_limit(120s)
  tab = open_tab("/")
  expect tab.count(css(".dot[r='3.5']")) == 45 and tab.count(css(".specks")) == 0
  enter(tab, "Hole heights (cm)", "80 to 139 by 1")
  enter(tab, "Tilt stops (°)", "0 to 59 by 1")

  // They're 6.3 apart each way, so each covers 2.5 of its 40 square units.
  expect tab.count(css(".specks .dot[r='0.9']")) == 3600 and tab.count(css(".specks ~ .edge")) == 4
}

test "each edge is explained, and follows the plan" {
  tab = open_tab("/")
  expect tab.texts(css(".edges li")) == [
    "Past the top edge: Maya can't reach the top corners.",
    "Past the upper right edge: Maya sees the light reflected in the screen.",
    "Past the bottom edge: Jonas can't reach the bottom corners.",
    "Past the left edge: Jonas sees the bottom corners at too steep an angle.",
  ]
  expect tab.texts(css(".edge-number.need-glare")) == ["2"] and tab.count(css(".edges p")) == 0
  enter(tab, "Shelf height (cm)", "95")
  expect tab.texts(css(".edges li"))[2] == "Past the bottom edge: The shelf is in Maya's way."
}

test "it says when the green area runs off the map" {
  runs_off = "Where it has no edge, the green area runs off the map."
  tab = open_tab("/")
  expect not tab.is_visible(runs_off)
  enter(tab, "Viewing limit (°)", "70")
  expect tab.is_visible(runs_off)
  expect tab.texts(css(".edges li strong"))
    == ["Past the top edge:", "Past the upper right edge:", "Past the bottom edge:"]
  expect headline(tab) == "Mount it 115 cm high, tilted 0°"
  expect tab.has_text(css(".answer p"), " at 9 of the mount's 45 settings.")
}

test "it tells a mount that misses the shading from a kiosk that can't work" {
  expect open_with(Example.coarse_mount.plan()).texts(css(".edges p"))
    == ["The green area suits everyone, but the mount has no hole and tilt stop inside it."]
  tab = open_with(Example.bag_shelf.plan())
  expect tab.is_visible(
    "Nothing on the map suits everyone. The green area suits everyone but Maya."
  )
  expect tab.count(css(".shaded.partial")) == 1 and tab.count(css(".dot.passes")) == 0
  enter(tab, "Shelf depth (cm)", "100")
  expect tab.texts(css(".edges p")) == ["Nothing on the map suits everyone, so nothing is green."]
}

test "it doesn't say that nothing suits everyone, where the sliders find a setting that does" {
  tab = open_tab("/")
  enter(tab, "Shelf depth (cm)", "30")
  enter(tab, "Viewing limit (°)", "49")
  try_height(tab, 109.5)
  try_tilt(tab, 9.5)
  expect tab.texts(css(".badge")) == ["Not on this mount", "Suits everyone"]
  expect tab.texts(css(".edges p"))
    == ["The green area suits everyone, but the mount has no hole and tilt stop inside it."]
}

test "one traveler's reach makes two edges, and each has a number" {
  // The top corners are out of reach if the screen is high, and again if it's low and leans back.
  tab = open_with(likely_plan(90))
  expect tab.texts(css(".edges .need-reach")) == [
    "Past the top edge: Traveler 1 can't reach the top corners.",
    "Past the lower right edge: Traveler 1 can't reach the top corners.",
    "Past the bottom edge: Traveler 2 can't reach the bottom corners.",
  ]
  expect tab.count(css(".edge-number.need-reach")) == 3
}
