import test_tabs { BrowserTab, css, open_tab, wait }
import ../choice { with_choice }
import ../examples { Example }
import ../fixtures { at, far_light, hall, narrow_view, near_light, too_high }
import ../hall_map { moved_to }
import ../page_helpers { answer, enter, headline, open_example, open_with, saved_plan, try_tilt }
import ../plan { Plan, Shelf }
import ../units { cm }

with test_tabs

const apply_shelf = "Apply: A shallower shelf"
const apply_touch_area = "Apply: A shorter touch area"
const apply_light = "Apply: The light moved"

// What the page says about one way, once they've arrived.
fn way(tab: BrowserTab, name: Str) -> Text {
  wait(1s)
  tab.texts(css(".way-{name} p")).join(" ")
}

const deep_shelf_way = "Change its depth from 36 cm to 29 cm, and mount the screen 110 cm high, "
  + "tilted 10°. Tightest margin: 0.5 cm to spare (Maya, reach)."

test "a deep shelf can be made shallower, and no other change helps" {
  tab = open_tab("/")
  open_example(tab, "A deep bag shelf")
  expect tab.texts(css(".answer p"))
    == ["The closest is 115 cm high, tilted 10°. It leaves out Maya."]
  expect way(tab, "shelf") == deep_shelf_way
  expect way(tab, "touch_area") == "No height from 26 cm down to 14 cm helps."
  expect way(tab, "light") == "No distance from -110 cm to 290 cm helps."
  expect tab.texts(css(".ways h3"))
    == ["A shallower shelf", "A shorter touch area", "The light moved", "Two kiosks"]
}

test "Apply makes that change alone, and one Undo brings back the same ways" {
  tab = open_with(Example.bag_shelf.plan())
  wait(1s)
  tab.click(apply_shelf)
  expect tab.value("Shelf depth (cm)") == "29"
    and headline(tab) == "Mount it 110 cm high, tilted 10°"
  expect tab.has_text(css(".answer p"), " at 1 of the mount's 45 settings.")
  expect saved_plan(tab) == Plan { ..hall, shelf: Shelf { ..hall.shelf, depth: 29 * cm } }
  wait(1s)
  expect tab.count(css(".ways, .kiosk-mark")) == 0
  tab.click("Undo")
  expect tab.value("Shelf depth (cm)") == "36" and tab.is_disabled("Undo")
  expect way(tab, "shelf") == deep_shelf_way and tab.count(css(".kiosk-mark")) == 2
}

test "in inches the shelf goes to a half inch" {
  tab = open_with(Example.bag_shelf.plan())
  wait(1s)
  tab.click("in")
  expect way(tab, "shelf").starts_with(
    "Change its depth from 14.17 in to 11.5 in, and mount the screen 43.31 in high, tilted 10°."
  )
  expect way(tab, "light") == "No distance from -40 in to 112 in helps."
  expect way(tab, "pair")
    == "A: 37.4 in high, tilted 0°, for Maya. B: 49.21 in high, tilted 10°, for Lin and Jonas."
  tab.click(apply_shelf)
  expect tab.value("Shelf depth (in)") == "11.5"
  expect headline(tab) == "Mount it 43.31 in high, tilted 10°"
}

test "a mount with few holes needs a shallower shelf" {
  tab = open_with(Example.coarse_mount.plan())
  expect way(tab, "shelf")
    == "Change its depth from 22 cm to 14 cm, and mount the screen 95 cm high, tilted 30°. "
      + "Tightest margin: 0.1 cm to spare (Jonas, reach)."
  expect way(tab, "touch_area").starts_with("No ") and way(tab, "light").starts_with("No ")
}

test "the hall has no ways until its light is moved, and then has two" {
  tab = open_tab("/")
  wait(1s)
  expect tab.count(css(".ways")) == 0
  enter(tab, "Distance (cm)", "180")
  expect way(tab, "shelf") == "No depth from 21 cm down to 0 cm helps."
  expect way(tab, "touch_area")
    == "Change its height from 27 cm to 24 cm, and mount the screen 115 cm high, tilted 10°. "
      + "Tightest margin: 0.1° clear (Maya, glare)."
  expect way(tab, "light")
    == "Change its distance from 180 cm to 120 cm, and mount the screen 105 cm high, tilted 20°. "
      + "Tightest margin: 1.2° clear (Maya, glare)."
  tab.click("in")
  wait(1s)
  expect tab.texts(css(".way-touch_area strong, .way-light strong")) == ["9.5 in", "48 in"]
}

test "Apply works by keyboard, ends a trial, and leaves the promised margin in the table" {
  set_time_limit(120s)
  (button, promised, margin) = each(
    (apply_touch_area, "115 cm high, tilted 10°", "0.1° clear"),
    (apply_light, "105 cm high, tilted 20°", "1.2° clear"),
  )

  tab = open_with(far_light)
  try_tilt(tab, 40.0)
  wait(1s)
  tab.press_in(button, "enter")
  expect headline(tab) == "Mount it {promised}" and tab.is_focused(css(".answer"))
  expect tab.texts(css(".margins h2")) == ["Each traveler at {promised}"]
  expect tab.texts(css(".margin")).has(margin)
}

test "Apply keeps a choice, and the answer is still the setting that was promised" {
  set_time_limit(120s)

  // Moving the light brings this choice back, and a shorter touch area doesn't.
  (name, button, promised, margin, is_chosen) = each(
    ("touch_area", apply_touch_area, "115 cm high, tilted 10°", "0.1° clear", false),
    ("light", apply_light, "120 cm high, tilted 10°", "0.9° clear", true),
  )

  tab = open_with(with_choice(far_light, at(120, 10)))
  expect way(tab, name).contains("mount the screen {promised}. Tightest margin: {margin} ")
  tab.click(button)
  expect headline(tab) == "Mount it {promised}" and tab.texts(css(".margin")).has(margin)
  expect tab.has_text(css(".answer"), "You chose this one.") == is_chosen
  expect saved_plan(tab).choice == at(120, 10)
}

test "the only depth that works is offered" {
  expect way(open_with(narrow_view), "shelf")
    == "Change its depth from 36 cm to 27 cm, and mount the screen 105 cm high, tilted 20°. "
      + "Tightest margin: 0.3 cm to spare (Jonas, reach)."
}

test "a screen can be shortened until it's level with the light, which isn't a margin" {
  tab = open_with(near_light)
  expect way(tab, "touch_area")
    == "Change its height from 50 cm to 40 cm, and mount the screen 180 cm high, tilted 0°. "
      + "Tightest margin: 22.9 cm to spare (Jonas, reach)."
  expect way(tab, "shelf") == "No depth from 21 cm down to 0 cm helps."
  expect way(tab, "light") == "No distance from -300 cm to 100 cm helps."
}

test "it says when there's only one figure to try, or none" {
  tab = open_with(near_light)
  enter(tab, "Hole heights (cm)", "220")
  enter(tab, "Shelf depth (cm)", "0")
  enter(tab, "Height (cm)", "5")
  expect way(tab, "shelf") == "There's no shelf to make shallower."
  expect way(tab, "touch_area") == "There's no smaller height to try."
  enter(tab, "Height (cm)", "5.5")
  expect way(tab, "touch_area") == "A height of 5 cm doesn't help, and there's no other to try."
}

type Upset = typing | unit | another_tab | example

test "old ways go at once, however the plan or the unit changes" {
  set_time_limit(120s)
  tab = open_with(Example.bag_shelf.plan())
  other = open_tab("/")
  expect way(tab, "shelf") == deep_shelf_way
  match each(Upset.all) {
    :typing => enter(tab, "Width (cm)", "35")
    :unit => tab.click("in")
    :another_tab => enter(other, "Width (cm)", "35")
    :example => open_example(tab, "A mount with few holes")
  }

  expect tab.count(css(".ways li, .kiosk-mark")) == 0 and tab.is_visible("Working them out…")
  expect way(tab, "shelf").starts_with("Change ") and way(tab, "shelf") != deep_shelf_way
}

test "a search that's overtaken by an edit is never shown" {
  tab = open_with(Example.bag_shelf.plan())
  wait(each(100ms, 205ms))
  expect tab.is_visible("Working them out…")
  enter(tab, "Shelf depth (cm)", "40")
  always(() => not tab.has_text(css(".ways"), "from 36 cm"), () => wait(1s))
  expect way(tab, "shelf").starts_with("Change its depth from 40 cm to 29 cm")
}

test "each of two kiosks names everyone whom it suits" {
  set_time_limit(120s)
  (plan, lower, upper) = each(
    (Example.bag_shelf.plan(), "95 cm high, tilted 0°, for Maya", "125 cm high, tilted 10°"),
    (
      Example.coarse_mount.plan(),
      "95 cm high, tilted 15°, for Maya and Lin",
      "125 cm high, tilted 15°",
    ),
    (far_light, "105 cm high, tilted 0°, for Maya", "120 cm high, tilted 20°"),
    (narrow_view, "95 cm high, tilted 0°, for Maya", "125 cm high, tilted 20°"),
  )

  expect way(open_with(plan), "pair") == "A: {lower}. B: {upper}, for Lin and Jonas."
}

test "both kiosks are marked on the map, and trying one says who it leaves out" {
  tab = open_with(Example.bag_shelf.plan())
  wait(1s)
  expect tab.is_visible("Two of the four ways help.") and tab.is_visible("Kiosks A and B")
  expect tab.texts(css(".kiosk-mark[transform='{moved_to(95.0, 0.0)}']")) == ["A"]
  expect tab.texts(css(".kiosk-mark[transform='{moved_to(125.0, 10.0)}']")) == ["B"]
  tab.click("Try kiosk B")
  expect tab.texts(css(".measure")) == ["125 cm", "10° tilt"]
  expect tab.texts(css(".margins h2")) == ["Each traveler at 125 cm high, tilted 10°"]
  expect tab.texts(css(".badge")) == ["Leaves out Maya"]
  tab.press_in("Try kiosk A", "enter")
  expect tab.texts(css(".badge")) == ["Leaves out Lin and Jonas"]
  expect tab.count(css(".kiosk [aria-pressed=true]")) == 1 and tab.is_focused("Try kiosk A")
  expect tab.attribute("Try kiosk A", "aria-pressed") == "true"
  expect headline(tab) == "No setting on this mount suits everyone"
  expect tab.count(css(".dot.passes")) == 0
  expect saved_plan(tab) == Example.bag_shelf.plan() and tab.is_disabled("Undo")
}

test "it says when there's no pair, and when none of the four ways helps" {
  no_pair = "No two of the mount's settings suit everyone between them."
  alone = open_with(near_light)
  expect way(alone, "pair") == no_pair and alone.is_visible("One of the four ways helps.")
  expect alone.count(css(".ways button")) == 1
  tab = open_with(too_high)
  expect tab.texts(css(".answer strong")) == ["It leaves out Maya, Lin and Jonas."]
  expect way(tab, "pair") == no_pair and tab.is_visible("None of the four ways helps.")
  expect tab.count(css(".ways button, .kiosk-mark")) == 0
}

test "it says when three of the ways help, or all four, and waits for a dragged light" {
  set_time_limit(120s)
  tab = open_tab("/")
  enter(tab, "Distance (cm)", "150")
  expect answer(tab)[1] == "The closest is 115 cm high, tilted 10°. It leaves out Jonas."
  for (name, change, setting) in [
    ("shelf", "depth from 22 cm to 19 cm", "100 cm high, tilted 20°"),
    ("touch_area", "height from 27 cm to 26 cm", "115 cm high, tilted 10°"),
    ("light", "distance from 150 cm to 120 cm", "105 cm high, tilted 20°"),
  ] {
    expect way(tab, name).starts_with("Change its {change}, and mount the screen {setting}.")
  }

  expect way(tab, "pair")
    == "A: 105 cm high, tilted 0°, for Maya. B: 120 cm high, tilted 20°, for Lin and Jonas."
  expect tab.is_visible("Each of the four ways helps.")
  tab.point_at(css(".side-view"), 150.0, -273.0)
  tab.pointer_down()
  tab.point_at(css(".side-view"), 160.0, -273.0)
  expect tab.texts(css(".ways header p")) == ["Let go of the light to see them."]
  tab.pointer_up()

  open_example(tab, "Check-in hall")
  enter(tab, "Shelf depth (cm)", "31")
  wait(1s)
  expect tab.is_visible("Three of the four ways help.")
}

test "on a phone the ways fit, and trying a kiosk brings the side view into sight" {
  set_time_limit(120s)
  var plan = far_light
  plan.travelers[0].name = "W".repeat(24)
  tab = open_with(plan)
  tab.resize(360, 740)
  wait(1s)
  expect not tab.overflows_horizontally(css("html"))
  tab.click("Try kiosk B")
  picture = tab.bounding_box(css(".side-view"))
  expect picture.y >= 0.0 and picture.y + picture.height <= 741.0
  tab.click(apply_light)
  expect headline(tab) == "Mount it 105 cm high, tilted 20°"
  expect tab.bounding_box(css(".answer")).y >= 0.0
}

// From the bottom of the answer to the top of the side view.
fn room_for_ways(tab: BrowserTab) -> F64 {
  above = tab.bounding_box(css(".answer"))
  tab.bounding_box(css(".side-view")).y - above.y - above.height
}

test "a drag of the light takes the old ways away, and the side view holds still" {
  set_time_limit(120s)
  tab = open_with(far_light)
  tab.resize(1440, 1000)
  expect way(tab, "light").starts_with("Change its distance from 180 cm to 120 cm")
  before = room_for_ways(tab)
  tab.point_at(css(".side-view"), 180.0, -273.0)
  tab.pointer_down()
  for (distance, passes) in [(170.0, false), (90.0, true), (160.0, false)] {
    tab.point_at(css(".side-view"), distance, -273.0)
    wait(1s)
    expect headline(tab).starts_with("Mount it") == passes
    expect tab.is_visible("Ways to suit everyone") == not passes
    expect tab.count(css(".ways li, .kiosk-mark")) == 0
    expect room_for_ways(tab).is_near(before, 0.5)
  }

  tab.pointer_up()
  expect way(tab, "light").starts_with("Change its distance from 160 cm to 120 cm")
}

test "ways that a drag calls for wait until the light is let go" {
  set_time_limit(120s)
  tab = open_tab("/")
  tab.resize(1440, 1000)
  tab.point_at(css(".side-view"), 90.0, -273.0)
  tab.pointer_down()
  tab.point_at(css(".side-view"), 150.0, -273.0)
  wait(1s)
  expect headline(tab) == "No setting on this mount suits everyone" and tab.count(css(".ways")) == 0
  tab.pointer_up()
  expect way(tab, "light").starts_with("Change its distance from 150 cm to 120 cm")
}

test "a press on Apply that first enters what was typed doesn't apply the old way" {
  set_time_limit(120s)
  tab = open_with(Example.bag_shelf.plan())
  tab.resize(1440, 1000)
  wait(1s)
  tab.type("Width (cm)", "50")
  tab.point_at(apply_shelf, 10.0, 10.0)
  tab.pointer_down()
  wait(each(0s, 1s))
  tab.pointer_up()
  expect saved_plan(tab).screen.width == 50 * cm and saved_plan(tab).shelf.depth == 36 * cm
}

test "a way's first figure has three decimals where it would read like the second" {
  tab = open_tab("/")
  enter(tab, "Shelf depth (cm)", "29.22")
  enter(tab, "Width (cm)", "36.73")
  tab.click("in")
  expect way(tab, "shelf").starts_with("Change its depth from 11.504 in to 11.5 in, ")
  expect way(tab, "touch_area").starts_with("Change its height from 10.63 in to 10.5 in, ")
}
