// Choosing a setting and clearing it, from the page.
import random
import test_tabs { BrowserTab, css, open_blank_tab, open_tab }
import ./choice { with_choice }
import ./examples { Example }
import ./fixtures { at, far_light, hall }
import ./hall_map { moved_to }
import ./page_helpers {
  answer, copy_link, enter, headline, open_earlier_plan, open_example, open_with, saved_plan, shown,
  try_at,
}
import ./plan { Mount, Plan, Setting, Traveler, max_stops }
import ./units { Unit, cm, degree }

with test_tabs

const use = "Use this setting"
const clear = "Clear our choice"
const chosen = "You chose this one."
const roomiest = "This one has the most room to spare."

fn hall_with_choice() -> BrowserTab {
  tab = open_tab("/")
  try_at(tab, 110, 20)
  tab.click(use)
  tab
}

fn mount_it(centimeters: Int, degrees: Int, passing: Int, why: Str, of: Int = 45) -> List<Text> {
  ["Mount it {centimeters} cm high, tilted {degrees}°", passes_at(passing, of, why)]
}

fn passes_at(passing: Int, of: Int, why: Str) -> Text {
  "Everyone listed can see and touch the whole screen without glare at {passing} of the "
    + "mount's {of} settings. {why}"
}

const star_at_105_20 = moved_to(105.0, 20.0)
const star_at_110_20 = moved_to(110.0, 20.0)

// Where the star is, and what the legend calls it.
fn star(tab: BrowserTab) -> Text {
  name = tab.texts(css(".legend li")).filter(it => it.starts_with("★")).join("")
  "{tab.attribute(css(".star"), "transform") else panic("the star has a place")} {name}"
}

test "a setting that's being tried can be made the answer" {
  tab = open_tab("/")
  expect answer(tab) == mount_it(105, 20, 3, roomiest)
  expect not tab.is_visible(use) and not tab.is_visible(clear)
  try_at(tab, 110, 20)
  expect answer(tab) == mount_it(105, 20, 3, roomiest) and not tab.is_visible(clear)
  margins = tab.texts(css(".margin"))
  tab.click(use)
  expect answer(tab) == mount_it(110, 20, 3, chosen) and shown(tab) == "110 cm, 20° tilt"

  // They're Maya's glare and Jonas's reach.
  expect tab.texts(css(".margin")) == margins
  expect margins[2] == "0.9° clear" and margins[10] == "7.1 cm to spare"
  expect star(tab) == "{star_at_110_20} ★ Chosen"
  expect not tab.is_visible(use) and not tab.is_visible("Back to the ★")
  expect saved_plan(tab) == with_choice(hall, at(110, 20))
}

test "choosing and clearing are each one step of Undo" {
  tab = hall_with_choice()
  tab.click("Undo")
  expect answer(tab) == mount_it(105, 20, 3, roomiest) and tab.is_disabled("Undo")
  expect shown(tab) == "105 cm, 20° tilt"
  tab.click("Redo")
  expect answer(tab) == mount_it(110, 20, 3, chosen)
  tab.click(clear)
  expect answer(tab) == mount_it(105, 20, 3, roomiest) and shown(tab) == "105 cm, 20° tilt"
  expect star(tab) == "{star_at_105_20} ★ Suggested"
  expect saved_plan(tab) == hall and not tab.is_visible(clear)
  tab.click("Undo")
  expect answer(tab) == mount_it(110, 20, 3, chosen)
}

test "a choice lasts through an edit that moves the page's own pick" {
  tab = hall_with_choice()
  enter(tab, "Viewing limit (°)", "55")
  expect answer(tab) == mount_it(110, 20, 6, chosen)
  tab.click(clear)
  expect answer(tab) == mount_it(115, 10, 6, roomiest)
}

test "a trial leaves the choice alone, until it takes its place" {
  tab = hall_with_choice()
  try_at(tab, 120, 10)
  expect shown(tab) == "120 cm, 10° tilt" and tab.texts(css(".margin"))[0] == "1.0 cm to spare"
  expect answer(tab) == mount_it(110, 20, 3, chosen) and star(tab) == "{star_at_110_20} ★ Chosen"
  tab.click(use)
  expect answer(tab) == mount_it(120, 10, 3, chosen)
  tab.click("Undo")
  expect answer(tab) == mount_it(110, 20, 3, chosen)
}

test "the page's own pick can be chosen, and then stays put" {
  tab = hall_with_choice()
  try_at(tab, 105, 20)
  tab.click(use)
  expect answer(tab) == mount_it(105, 20, 3, chosen) and star(tab) == "{star_at_105_20} ★ Chosen"
  enter(tab, "Distance (cm)", "60")
  expect answer(tab) == mount_it(105, 20, 5, chosen)
  tab.click(clear)
  expect answer(tab) == mount_it(110, 20, 5, roomiest)
}

test "a trial ends back at the choice, and outlasts clearing it" {
  tab = hall_with_choice()
  try_at(tab, 120, 10)
  tab.click("Back to the ★")
  expect shown(tab) == "110 cm, 20° tilt" and not tab.is_visible(use)
  try_at(tab, 120, 10)
  try_at(tab, 110, 20)
  tab.click(clear)
  expect shown(tab) == "105 cm, 20° tilt"
  tab.click("Undo")
  try_at(tab, 120, 10)
  tab.click(clear)
  expect shown(tab) == "120 cm, 10° tilt" and answer(tab) == mount_it(105, 20, 3, roomiest)
}

test "the only setting that passes is still said to be chosen" {
  tab = hall_with_choice()
  enter(tab, "Hole heights (cm)", "110")
  expect answer(tab) == mount_it(110, 20, 1, chosen, of: 5)
}

test "a setting that's off the mount, or leaves someone out, can't be chosen" {
  tab = open_tab("/")
  advice = "It has to be on the mount, and suit everyone."
  for (centimeters, degrees) in [(107, 20), (110, 16), (115, 20)] {
    try_at(tab, centimeters, degrees)
    expect tab.is_disabled(use) and tab.is_visible(advice)
  }

  try_at(tab, 110, 20)
  expect tab.is_enabled(use) and not tab.is_visible(advice)
}

test "both buttons work by keyboard, and leave the focus on the answer" {
  set_time_limit(120s)
  tab = open_tab("/")
  for _ in 0..10 { tab.press_in("Try a height", "right") }
  for _ in 0..2 { tab.press("tab") }
  expect tab.is_focused(use)
  key = each("enter", "space")
  tab.press(key)
  expect answer(tab) == mount_it(110, 20, 3, chosen) and tab.is_focused(css(".answer"))
  tab.press("tab")
  expect tab.is_focused(clear)
  tab.press(key)
  expect answer(tab) == mount_it(105, 20, 3, roomiest) and tab.is_focused(css(".answer"))
}

test "both buttons work on a phone" {
  set_time_limit(120s)
  tab = open_blank_tab()
  tab.add_touch_screen()
  tab.resize(360, 740)
  tab.visit("/")
  try_at(tab, 110, 20)
  expect not tab.overflows_horizontally(css("html"))
  tab.tap(use)
  expect answer(tab) == mount_it(110, 20, 3, chosen) and not tab.overflows_horizontally(css("html"))
  tab.tap(clear)
  expect answer(tab) == mount_it(105, 20, 3, roomiest)
}

test "in one column, the map keeps still under the pointer when the button comes" {
  set_time_limit(120s)
  tab = open_tab("/")
  tab.resize(each(360, 600), 2000)
  before = tab.bounding_box(css(".map"))
  for (centimeters, degrees) in [(110, 20), (107, 20)] {
    try_at(tab, centimeters, degrees)
    expect tab.is_visible(use) and tab.bounding_box(css(".map")) == before
  }
}

test "a choice lasts through a reload, a link and a change of units" {
  tab = hall_with_choice()
  tab.reload()
  expect answer(tab) == mount_it(110, 20, 3, chosen)

  // A trial isn't part of the link.
  try_at(tab, 120, 10)
  other = open_tab(copy_link(tab), browser: "another")
  expect answer(other) == mount_it(110, 20, 3, chosen) and shown(other) == "110 cm, 20° tilt"
  other.click("in")
  expect headline(other) == "Mount it 43.31 in high, tilted 20°"

  // The hole at 110 cm is typed back as it's shown, which is rounded.
  enter(other, "Hole heights (in)", "41.34, 43.31, 50")
  other.click("cm")
  expect answer(other) == mount_it(110, 20, 2, chosen, of: 15)
}

test "a choice goes into Earlier plans with its plan, and not into an example" {
  tab = hall_with_choice()
  open_example(tab, "A high ceiling")
  expect headline(tab) == "Mount it 120 cm high, tilted 10°" and answer(tab)[1].ends_with(roomiest)
  expect not tab.is_visible(clear)
  tab.reload()
  open_earlier_plan(tab, "Plan 1: 34 × 27 cm, 3 travelers")
  expect answer(tab) == mount_it(110, 20, 3, chosen)
}

// The hall, as the page wrote it before there were choices.
const old_hall = `{"screen":{"width":3400,"height":2700},"shelf":{"depth":2200,"height":8000},`
  + `"mount":{"holes":[9000,9500,10000,10500,11000,11500,12000,12500,13000],`
  + `"stops":[0,1000,2000,3000,4000]},"light":{"distance":9000,"height":27000,"width":6000},`
  + `"view_limit":5000,"shoulder_drop":2000,"travelers":[`
  + `{"name":"Maya","posture":"seated","eye_height":11500,"reach":6500,"gap":2400},`
  + `{"name":"Lin","posture":"standing","eye_height":14600,"reach":6400,"gap":1400},`
  + `{"name":"Jonas","posture":"standing","eye_height":18200,"reach":8800,"gap":2800}]}`

test "a link from before there were choices opens with none, even over a choice" {
  tab = if each(true, false) { hall_with_choice() } else { open_blank_tab() }
  tab.visit("/#plan={old_hall}")
  expect answer(tab) == mount_it(105, 20, 3, roomiest) and not tab.is_visible(clear)
  expect not tab.is_visible("That link is damaged, so the plan below isn't the link's.")
}

test "so do a saved plan and an earlier plan" {
  tab = open_blank_tab()
  tab.store(:local, "plan", old_hall.replace("5000", "5500"))
  tab.store(:local, "earlier_plans", "[{old_hall}]")
  tab.visit("/")
  expect answer(tab) == mount_it(115, 10, 6, roomiest) and not tab.is_visible(clear)
  open_earlier_plan(tab, "Plan 1: 34 × 27 cm, 3 travelers")
  expect answer(tab) == mount_it(105, 20, 3, roomiest) and not tab.is_visible(clear)
}

test "two tabs share the choice, and keep each other's edits" {
  first = open_tab("/")
  second = open_tab("/")
  try_at(first, 110, 20)
  enter(second, "Viewing limit (°)", "55")
  first.click(use)
  expect answer(second) == mount_it(110, 20, 6, chosen) and second.is_disabled("Undo")
  second.click(clear)
  expect answer(first) == mount_it(115, 10, 6, roomiest)
}

fn unused(setting: Str, reason: Str) -> Text {
  "Your choice, {setting}, {reason}. It's kept, and will be the answer if it works again."
}

test "a choice that an edit spoils isn't the answer until it works again" {
  set_time_limit(120s)
  (field, spoiled, mended, reason) = each(
    ("Distance (cm)", "100", "90", "leaves out Maya"),
    ("Hole heights (cm)", "90, 95, 100, 105, 111, 115, 120, 125, 130", "90 to 130 by 5", off_mount),
  )

  tab = hall_with_choice()
  enter(tab, field, spoiled)
  expected = mount_it(105, 20, 2, roomiest) + [unused("110 cm high, tilted 20°", reason)]
  expect answer(tab) == expected
  expect answer(open_tab(copy_link(tab), browser: "another")) == expected
  expect star(tab) == "{star_at_105_20} ★ Suggested" and shown(tab) == "105 cm, 20° tilt"
  tab.reload()
  enter(tab, field, mended)
  expect answer(tab) == mount_it(110, 20, 3, chosen)
}

const off_mount = "isn't on this mount"

test "a choice that doesn't work can be cleared or replaced" {
  // Only a link or an edit could have this one, which is off the map as well.
  tab = open_with(with_choice(hall, at(220, 90)))
  expect answer(tab)
    == mount_it(105, 20, 3, roomiest) + [unused("220 cm high, tilted 90°", off_mount)]
  tab.click(clear)
  expect answer(tab) == mount_it(105, 20, 3, roomiest)
  tab.click("Undo")
  try_at(tab, 110, 20)
  tab.click(use)
  expect answer(tab) == mount_it(110, 20, 3, chosen)
}

test "if no setting passes, the closest is still given, even if it's the choice" {
  set_time_limit(120s)
  (choice, named, reason) = each(
    (at(110, 10), "110 cm high, tilted 10°", "leaves out Jonas"),
    (at(90, 0), "90 cm high, tilted 0°", "leaves out Maya, Lin and Jonas"),
  )

  tab = open_with(with_choice(far_light, choice))
  expect answer(tab) == [
    "No setting on this mount suits everyone",
    "The closest is 110 cm high, tilted 10°. It leaves out Jonas.",
    unused(named, reason),
  ]

  expect star(tab).ends_with("★ Closest") and shown(tab) == "110 cm, 10° tilt"
  tab.click(clear)
  expect saved_plan(tab) == far_light
}

test "a choice can be made and cleared in the largest plan" {
  set_time_limit(120s)
  others = List.filled_by(9, i => Traveler { ..hall.travelers[1], name: "Lin {i}" })
  tab = open_with(Plan {
    ..hall,
    mount: Mount {
      holes: List.filled_by(max_stops, i => (80 + i) * cm),
      stops: List.filled_by(max_stops, i => i * degree),
    },
    travelers: others + hall.travelers,
  })

  before = answer(tab)
  try_at(tab, 110, 20)
  tab.click(use)
  expect answer(tab) == ["Mount it 110 cm high, tilted 20°", before[1].replace(roomiest, chosen)]
  tab.click(clear)
  expect answer(tab) == before
}

fn expect_chosen_in_inches(tab: BrowserTab, inches: Str, passing: Int, of: Int) {
  expect answer(tab) == ["Mount it {inches} in high, tilted 20°", passes_at(passing, of, chosen)]
}

test "in inches, the choice is the answer whenever its hole is listed" {
  set_time_limit(120s)
  tab = hall_with_choice()
  tab.click("in")
  enter(tab, "Hole heights (in)", "39.37 to 47.25 by 1.97")
  expect_chosen_in_inches(tab, "43.31", 3, 25)
  for holes in ["41.34, 47.24", "41.34, 43.3, 47.24"] {
    enter(tab, "Hole heights (in)", holes)
    expect answer(tab).last() == unused("43.31 in high, tilted 20°", off_mount)
  }

  enter(tab, "Hole heights (in)", "41.34, 43.31, 47.24")
  expect_chosen_in_inches(tab, "43.31", 3, 15)
  tab.click("cm")
  expect tab.value("Hole heights (cm)").split(',').list()[1] == " 110"
  expect answer(tab) == mount_it(110, 20, 3, chosen, of: 15)
}

test "a choice that was made in inches comes back with the list that the field showed" {
  set_time_limit(120s)
  tab = open_tab("/")
  tab.click("in")
  enter(tab, "Hole heights (in)", "39.125 to 47.125 by 2")
  try_at(tab, 43, 20)
  tab.press_in("Try a height", "right")
  tab.click(use)
  before = answer(tab)
  expect before[0] == "Mount it 43.13 in high, tilted 20°" and before[1].ends_with(chosen)
  enter(tab, "Hole heights (in)", "41")
  enter(tab, "Hole heights (in)", "39.13, 41.13, 43.13, 45.13, 47.13")
  expect answer(tab) == before
}

// Any height from 106 to 110 cm suits the hall at 20°.
test "however holes are entered in inches, a choice is used just when the field lists it" {
  set_time_limit(120s)
  var dice = random.new(u64(each(0..4)))
  height = 106 * cm + dice.below(4 * cm)
  reading = Unit.inches.number(height)
  tab = open_with(with_choice(hall, Setting { height, tilt: 20 * degree }))
  tab.click("in")
  var outcomes = Set<Bool>()
  for thousandths in [-12, -4, 0, 3, 7, 0] {
    hole = (F64(height) / 254.0).round_to(2) + F64(thousandths) / 1000.0
    step = F64(1000 + dice.below(2000)) / 1000.0
    (low, high) = ((hole - 2.0 * step).to_fixed(3), (hole + step).to_fixed(3))
    listed = "{low}, {hole.to_fixed(3)}, {high}"
    run = "{low} to {high} by {step.to_fixed(3)}"
    enter(tab, "Hole heights (in)", if dice.below(2) == 0 { listed } else { run })
    is_listed = tab.value("Hole heights (in)").split_text(", ").list().has(reading)
    expect tab.has_text(css(".answer"), chosen) == is_listed
    expect tab.has_text(css(".answer"), off_mount) == not is_listed
    expect saved_plan(tab).choice?.height == height
    outcomes.add(is_listed)
  }

  expect outcomes.size == 2
}

test "a plan with a hole that only reads like its choice opens as it always did" {
  mount = Mount { ..hall.mount, holes: [105 * cm, 110 * cm + 1] }
  plan = Plan { ..hall, mount, choice: at(110, 20) }
  tab = open_with(plan)
  tab.click("in")
  expect headline(tab) == "Mount it 41.34 in high, tilted 20°" and saved_plan(tab) == plan
  enter(tab, "Hole heights (in)", "41.34, 43.31, 50")
  expect_chosen_in_inches(tab, "43.31", 2, 15)
}

test "the hint about choosing shows only while a setting passes" {
  set_time_limit(120s)
  hint = "To choose another setting, try it first."
  tab = open_tab("/")
  for example in Example.all {
    open_example(tab, example.title)
    expect tab.is_visible(hint) == (tab.count(css(".dot.passes")) > 0)
  }
}
