import test_tabs { css, open_tab }
import ./fixtures { simple }
import ./page_helpers { enter, open_with, saved_plan }

with test_tabs

test "an example and the choice of units last through a reload" {
  tab = open_tab("/")

  // The next hole up passes too, but there Maya is only about 1° clear of the glare.
  expect tab.texts(css(".answer h2")) == ["Mount it 105 cm high, tilted 20°"]
  tab.click("Examples")
  tab.click("A deep bag shelf")
  tab.click("in")
  tab.reload()
  expect tab.texts(css(".answer strong")) == ["It leaves out Maya."]
  expect tab.attribute("in", "aria-pressed") == "true"
}

test "Undo takes back an example and then an edit, and Redo goes forward again" {
  tab = open_with(simple)
  enter(tab, "Width (cm)", "40.0")
  expect tab.is_disabled("Undo")
  enter(tab, "Width (cm)", "31")
  tab.click("Examples")
  tab.click("A high ceiling")
  tab.click("Undo")
  expect tab.value("Width (cm)") == "31"
  tab.click("Undo")
  expect saved_plan(tab) == simple and tab.is_disabled("Undo")
  tab.click("Redo")
  expect tab.value("Width (cm)") == "31"
}

test "two tabs keep each other's edits" {
  first = open_with(simple)
  second = open_tab("/")
  enter(first, "Width (cm)", "31")
  enter(second, "Height (cm)", "22")
  expect first.value("Height (cm)") == "22" and second.value("Width (cm)") == "31"
  expect first.is_disabled("Undo")
}
