import test_tabs { css, open_tab }
import ../fixtures { at, fixed_at, sam, simple }
import ../page_helpers { enter, headline, open_with }
import ../plan { Mount, Plan, Traveler, max_travelers }
import ../units { cm, degree }

with test_tabs

test "the answer gives the best setting, and counts those that pass" {
  tab = open_with(Plan {
    ..simple,
    mount: Mount { holes: [120 * cm], stops: [0, 17 * degree, 20 * degree] },
  })

  expect headline(tab) == "Mount it 120 cm high, tilted 17°"
  expect tab.has_text(css(".answer p"), " at 2 of the mount's 3 settings.")
  expect tab.has_text(css(".answer p"), "This one has the most room to spare.")
}

test "the only setting that passes isn't said to have the most room" {
  tab = open_with(Plan { ..simple, mount: Mount { holes: [120 * cm], stops: [0, 17 * degree] } })
  expect tab.texts(css(".answer p"))[0].ends_with(" at 1 of the mount's 2 settings.")
}

test "if none passes, it names who is left out of the closest, and why" {
  tab = open_with(Plan { ..simple, mount: Mount { holes: [120 * cm, 140 * cm], stops: [0] } })
  expect headline(tab) == "No setting on this mount suits everyone"
  expect tab.texts(css(".answer p"))
    == ["The closest is 140 cm high, tilted 0°. It leaves out Sam."]
  expect tab.texts(css(".answer li")) == ["Sam can't reach the top corners: 7.1 cm short."]

  tab.click("in")
  expect tab.has_text(css(".answer p"), "55.12 in high")
  expect tab.texts(css(".answer li")) == ["Sam can't reach the top corners: 2.8 in short."]
}

test "everyone who is left out is named, with each of their troubles" {
  tab = open_with(Plan { ..simple, mount: Mount { holes: [85 * cm], stops: [0] } })
  expect tab.texts(css(".answer strong")) == ["It leaves out Sam and Tia."]
  expect tab.texts(css(".answer li")) == [
    "Sam sees the bottom corners at too steep an angle: 6.0° over.",
    "The shelf is in Sam's way: 5.0 cm too low.",
    "Tia can't reach the bottom corners: 8.9 cm short.",
    "Tia sees the bottom corners at too steep an angle: 20.4° over.",
    "The shelf is in Tia's way: 5.0 cm too low.",
  ]
}

test "a hole or a tilt stop that's listed twice counts once" {
  mount = Mount { holes: [120 * cm, 120 * cm], stops: [0, 17 * degree, 0] }
  tab = open_with(Plan { ..simple, mount })
  expect tab.texts(css(".answer p"))[0].ends_with(" at 1 of the mount's 2 settings.")
}

test "five travelers who are left out are all named" {
  set_time_limit(120s)
  tab = open_tab("/")
  enter(tab, "Hole heights (cm)", "220")
  enter(tab, "Tilt stops (°)", "0")
  tab.click("Travelers")
  for kind in ["Wheelchair user", "Short adult"] {
    tab.click("Add a traveler")
    tab.click(css("[role=menuitem]", text: kind))
  }

  expect tab.texts(css(".answer strong"))
    == ["It leaves out Maya, Lin, Jonas, Wheelchair user and Short adult."]
}

test "so are twelve, in the answer and beside the sliders" {
  set_time_limit(120s)
  travelers = List.filled_by(max_travelers, i => Traveler { ..sam, name: "{i + 1}" })
  tab = open_with(Plan { ..fixed_at(at(140, 0)), travelers })
  names = "1, 2, 3, 4, 5, 6, 7, 8, 9, 10, 11 and 12"
  expect tab.texts(css(".answer strong")) == ["It leaves out {names}."]
  expect tab.texts(css(".badge")) == ["Leaves out {names}"]
}
