import test_tabs { css, open_tab }
import ../fixtures { at, fixed_at, simple }
import ../page_helpers { answer, enter, headline, open_with, saved_plan }
import ../plan { Light, Mount, Plan, Screen, Shelf }

with test_tabs

const entries = [
  ("Width (cm)", "31"), ("Height (cm)", "22.5"), ("Viewing limit (°)", "53"),
  ("Shelf depth (cm)", "14"), ("Shelf height (cm)", "75"),
  ("Hole heights (cm)", "96, 107"), ("Tilt stops (°)", "-5, 7.5"),
  ("Distance (cm)", "-80"), ("Light height (cm)", "290"), ("Light width (cm)", "66"),
]

test "each field sets its own measurement, and shows it after a reload" {
  tab = open_with(simple)
  for (field, text) in entries { enter(tab, field, text) }
  expect saved_plan(tab) == Plan {
    ..simple,
    screen: Screen { width: 3100, height: 2250 },
    view_limit: 5300,
    shelf: Shelf { depth: 1400, height: 7500 },
    mount: Mount { holes: [9600, 10700], stops: [-500, 750] },
    light: Light { distance: -8000, height: 29000, width: 6600 },
  }

  tab.reload()
  for (field, text) in entries { expect tab.value(field) == text }
}

test "a bad entry stays with its advice, and changes nothing" {
  tab = open_with(simple)
  enter(tab, "Width (cm)", "400")
  expect tab.value("Width (cm)") == "400" and saved_plan(tab) == simple
  expect tab.texts(css(".entry small"))
    == ["Enter a number from 5.0 cm to 150.0 cm. Still using 40 cm."]

  enter(tab, "Width (cm)", "40")
  enter(tab, "Tilt stops (°)", "")
  expect tab.texts(css(".entry small")) == ["List at least one. Still using 0, 20, 40°."]
}

test "a field takes its limit, and not a tenth of a millimeter more" {
  closest = "The closest is 105 cm high, tilted 10°. It leaves out Jonas."
  tab = open_tab("/")
  enter(tab, "Light width (cm)", "500")
  expect answer(tab)[1] == closest and tab.count(css(".entry small")) == 0
  enter(tab, "Light width (cm)", "500.01")
  expect tab.texts(css(".entry small"))
    == ["Enter a number from 1.0 cm to 500.0 cm. Still using 500 cm."]
  expect answer(tab)[1] == closest
}

test "changing units finishes an entry in the old unit, and drops a refused one" {
  tab = open_with(simple)
  enter(tab, "Height (cm)", "2")
  tab.type("Width (cm)", "25.4")
  tab.click("in")
  expect tab.value("Width (in)") == "10" and tab.value("Height (in)") == "7.87"
  enter(tab, "Shelf depth (in)", "10")
  tab.click("cm")
  expect tab.value("Shelf depth (cm)") == "25.4" and tab.value("Height (cm)") == "20"
}

test "the answer follows the mount" {
  tab = open_with(fixed_at(at(120, 0)))
  expect tab.texts(css(".answer strong")) == ["It leaves out Tia."]
  enter(tab, "Tilt stops (°)", "0, 17.5")
  expect headline(tab) == "Mount it 120 cm high, tilted 17.5°"
}

test "adding a hole in inches leaves the others where they were" {
  tab = open_with(fixed_at(at(120, 17)))
  tab.click("in")
  enter(tab, "Hole heights (in)", "{tab.value("Hole heights (in)")}, 60")
  tab.click("cm")
  expect tab.value("Hole heights (cm)") == "120, 152.4"
  expect headline(tab) == "Mount it 120 cm high, tilted 17°"
}

test "a list with a comma between two digits is refused, and the answer stays" {
  set_time_limit(120s)
  tab = open_tab("/")
  lists = [
    ("Tilt stops (°)", "0,12,5,25", "0, 10, 20, 30, 40°"),
    ("Tilt stops (°)", "0,15,30", "0, 10, 20, 30, 40°"),
    ("Hole heights (cm)", "100,110", "90 to 130 by 5 cm"),
    ("Hole heights (cm)", "100,110,120", "90 to 130 by 5 cm"),
  ]

  for (field, typed, kept) in lists {
    enter(tab, field, typed)
    expect headline(tab) == "Mount it 105 cm high, tilted 20°"
    expect tab.texts(css(".entry small")).first()
      == "Put a space after each comma, and use a point for decimals. Still using {kept}."
  }
}

test "a list with spaces may have decimal points, and a comma at its end" {
  tab = open_tab("/")
  enter(tab, "Tilt stops (°)", each("0, 12.5, 25", "0 12.5 25", "0, 12.5, 25,"))
  expect headline(tab) == "Mount it 115 cm high, tilted 12.5°"
  expect tab.has_text(css(".answer p"), " at 3 of the mount's 27 settings.")
}

test "two stops with just a comma between them are refused, unlike three, or two with symbols" {
  tab = open_tab("/")
  enter(tab, "Tilt stops (°)", "-10,-5")
  expect tab.texts(css(".entry small")) == [
    "Write numbers such as 10, 12.5, 20 or a run such as 10 to 40 by 5. "
      + "Still using 0, 10, 20, 30, 40°.",
  ]

  enter(tab, "Tilt stops (°)", "-10,-5,-2")
  expect answer(tab)[1] == "The closest is 130 cm high, tilted -2°. It leaves out Maya and Jonas."
  enter(tab, "Tilt stops (°)", "0°,10°")
  expect headline(tab) == "Mount it 120 cm high, tilted 10°"
  expect tab.has_text(css(".answer p"), " at 1 of the mount's 18 settings.")
}
