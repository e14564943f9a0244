import test_tabs { BrowserTab, css, open_blank_tab, open_tab }
import ../fixtures { at, fixed_at, hall, near_light, sam }
import ../page_helpers { open_with, try_tilt }
import ../plan { Light, Plan, Shelf, Traveler }
import ../units { cm }

with test_tabs

test "the screen, the shelf, the arcs and the sight lines are drawn to scale" {
  tab = open_with(fixed_at(at(120, 30)))
  expect tab.attribute(css(".side-view .glass"), "points") == "-5,-128.7 5,-111.3"
  expect tab.attribute(css(".side-view .shelf"), "y") == "-80"
    and tab.attribute(css(".side-view .shelf"), "width") == "20"
  expect tab.attribute(css(".lamp"), "x") == "80" and tab.attribute(css(".lamp"), "width") == "40"
  expect tab.attribute(css(".hole"), "cy") == "-120"
  expect tab.attribute(css(".incoming"), "points") == "-5,-128.7 80,-300 120,-300 5,-111.3"
  expect tab.attribute(css(".side-view .person-1 .sight"), "points") == "-5,-128.7 40,-160 5,-111.3"
  expect tab.texts(css(".measure")) == ["120 cm", "30° tilt"]
  expect tab.count(css(".lineup .person-0 .wheel")) == 1 and tab.count(css(".lineup .wheel")) == 1

  // Sam's 60 cm, less 20 cm sideways, leave 56.57 cm around a shoulder at (40, 100).
  expect tab.attribute(css(".side-view .person-0 .arc"), "d")
    == "M5.6,-144.9 A56.6 56.6 0 0 0 -11.2,-124.1 A56.6 56.6 0 0 0 -16.5,-98"
}

test "a ray is drawn to the eye that sees glare, and only to that one" {
  tab = open_with(fixed_at(at(120, 30)))
  expect tab.count(css(".side-view .glare")) == 1
  expect (tab.attribute(css(".side-view .glare"), "points") else "").ends_with(" 40,-120")
  expect tab.texts(css(".side-view .name")) == ["Tia", "Sam is left out"]
}

test "the line that fails is marked" {
  tab = open_with(fixed_at(at(140, 0)))
  expect tab.count(css(".side-view .unmet")) == 1
    and tab.count(css(".side-view .person-0 .arc.unmet")) == 1
  lower = open_with(fixed_at(at(120, 0)))
  expect lower.count(css(".side-view .unmet")) == 1
    and lower.count(css(".side-view .person-1 .sight.unmet")) == 1
}

test "the room has one body, which is the first traveler who's left out, or else the first" {
  (setting, person) = each((at(120, 17), 0), (at(120, 0), 1), (at(140, 0), 0), (at(85, 0), 0))
  tab = open_with(fixed_at(setting))
  expect tab.count(css(".side-view .figure")) == 1 and tab.count(css(".side-view .eye")) == 2
  expect tab.count(css(".side-view .person-{person} .arm")) == 1
}

test "each traveler also has a picture of their own, with just their arm and their troubles" {
  // The shelf is only in the way of Sam's arm, which can't get to the top either.
  tab = open_with(Plan {
    ..fixed_at(at(140, 0)),
    shelf: Shelf { depth: 20 * cm, height: 116 * cm },
  })

  expect tab.texts(css(".lineup li")) == ["Sam is left out", "Tia"]
  expect tab.count(css(".lineup .arm")) == 2
  expect tab.count(css(".lineup .person-0 .arm[points^='40,-100 ']")) == 1
  expect tab.count(css(".lineup .person-1 .arm[points^='40,-140 ']")) == 1
  expect tab.count(css(".lineup .unmet")) == 2
  expect tab.count(css(".lineup .person-0 .arc.unmet, .lineup .person-0 .shelf.unmet")) == 2
}

test "one traveler can be drawn alone, until they're removed" {
  tab = open_tab("/")
  tab.type("Who to draw", "Only Lin")
  expect tab.texts(css(".side-view .name")) == ["Lin"] and tab.count(css(".figure")) == 1
  tab.click("Travelers")
  tab.click("Remove Maya")
  expect tab.value("Who to draw") == "Lin"
  tab.click("Remove Lin")
  expect tab.texts(css(".side-view .name")) == ["Jonas"] and tab.value("Who to draw") == ""
}

test "the page follows the light as it's dragged, and one Undo takes the drag back" {
  tab = open_tab("/")
  tab.point_at(css(".side-view"), 100.0, -273.0)
  tab.pointer_down()
  tab.point_at(css(".side-view"), 70.0, -200.0)
  expect tab.value("Distance (cm)") == "60" and tab.is_disabled("Undo")
  tab.point_at(css(".side-view"), 20.0, -273.0)
  tab.pointer_up()
  tab.point_at(css(".side-view"), 70.0, -273.0)
  expect tab.value("Distance (cm)") == "10"
  tab.click("Undo")
  expect tab.value("Distance (cm)") == "90" and tab.is_disabled("Undo")
}

test "a drag that's interrupted puts the light back" {
  tab = open_blank_tab()
  tab.add_touch_screen()
  tab.visit("/")
  tab.finger_down(css(".side-view"), 100.0, -273.0)
  tab.finger_move(css(".side-view"), 50.0, -273.0)
  expect tab.value("Distance (cm)") == "40"
  tab.cancel_touch()
  expect tab.value("Distance (cm)") == "90" and tab.is_disabled("Undo")
}

test "a shelf that's in the way is marked" {
  expect open_with(fixed_at(at(89, 0))).count(css(".side-view .shelf.unmet")) == 1
}

test "the case, the arms and the reflected light all meet the glass" {
  tab = open_with(fixed_at(at(120, 30)))
  expect tab.count(css(".side-view [transform='translate(0 -120) rotate(-30)'] > .case")) == 1
  expect tab.count(css(".side-view .person-0 .arm[points^='40,-100 '][points$=' -5,-128.7']")) == 1
  expect tab.count(css(".lineup .person-1 .arm[points^='40,-140 '][points$=' -5,-128.7']")) == 1
  expect tab.count(css(".reflected[points^='-5,-128.7 '][points$=' 5,-111.3']")) == 1

  // Upright, it's the bottom edge that's farther from Tia's shoulder.
  try_tilt(tab, 0.0)
  expect tab.count(css(".lineup .person-1 .arm[points$=' 0,-110']")) == 1
}

fn top_of_picture(tab: BrowserTab) -> F64 {
  box = tab.attribute(css(".side-view"), "viewBox") else panic("there's no viewBox")
  numbers = box.words().list().filter_map(it => it.to_float())
  0.0 - numbers[1]
}

test "a close-up leaves out the ceiling, and keeps the tallest head" {
  tab = open_tab("/")
  expect top_of_picture(tab) > 270.0
  tab.click("Close up")
  expect 192.0 < top_of_picture(tab) < 220.0
}

fn expect_whole_labels(tab: BrowserTab) {
  picture = tab.bounding_box(css(".side-view"))
  labels = tab.texts(css(".side-view text"))
  for text in labels {
    label = tab.bounding_box(css(".side-view text", text: text))
    expect picture.x <= label.x and label.x + label.width <= picture.x + picture.width
    expect picture.y <= label.y and label.y + label.height <= picture.y + picture.height
  }
}

test "all of a label shows, on a desk or a phone" {
  set_time_limit(120s)
  tab = open_with(near_light)
  expect tab.texts(css(".side-view .name")) == ["Jonas is left out"]
  for width in [1440, 360] {
    tab.resize(width, 1000)
    expect_whole_labels(tab)
    tab.click("Close up")
    expect_whole_labels(tab)
    tab.click("Close up")
  }
}

test "so does each of twelve long names, when a far light makes the kiosk tiny" {
  set_time_limit(120s)
  tab = open_with(Plan {
    ..fixed_at(at(220, -30)),
    light: Light { ..hall.light, distance: each(-1000, 2000) * cm, width: 1 * cm },
    travelers: List.filled_by(12, i => Traveler {
      ..sam,
      name: "{i + 10}{"W".repeat(22 + 10 * i)}",
      eye_height: 60 * cm,
    }),
  })

  names = tab.texts(css(".side-view .name"))
  expect names[..2] == ["10{"W".repeat(22)} is left out", "11{"W".repeat(22)}… is left out"]
  expect_whole_labels(tab)
}
