import test_tabs { css, open_blank_tab, open_tab }
import ../fixtures { at, fixed_at, sam, simple, tia }
import ../page_helpers { enter, open_example, open_with, saved_plan }
import ../plan { Traveler }

with test_tabs

test "Undo takes back an example and then an edit, and Redo goes forward again" {
  tab = open_with(simple)
  enter(tab, "Width (cm)", "40.0")
  expect tab.is_disabled("Undo")
  enter(tab, "Width (cm)", "31")
  open_example(tab, "A high ceiling")
  tab.click("Undo")
  expect tab.value("Width (cm)") == "31"
  tab.click("Undo")
  expect saved_plan(tab) == simple and tab.is_disabled("Undo")
  tab.click("Redo")
  expect tab.value("Width (cm)") == "31"
}

test "two tabs keep each other's edits" {
  first = open_with(simple)
  second = open_tab("/")
  enter(first, "Width (cm)", "31")
  enter(second, "Height (cm)", "22")
  expect first.value("Height (cm)") == "22" and second.value("Width (cm)") == "31"
  expect first.is_disabled("Undo")
}

test "a saved plan that can't be read is reported" {
  tab = open_blank_tab()
  tab.store(:local, "plan", "[1, 2")
  tab.visit("/")
  expect tab.is_visible("The plan saved in this browser couldn't be read, so this is an example.")
}

test "a saved plan's shared names are told apart" {
  tab = open_with(Plan {
    ..fixed_at(at(140, 0)),
    travelers: [Traveler { ..tia, name: "Sam" }, sam],
  })

  expect tab.texts(css(".answer strong")) == ["It leaves out Sam 2."]
}
