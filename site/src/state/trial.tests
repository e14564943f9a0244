import test_tabs { open_tab }
import ../page_helpers { enter, open_example, shown, try_height, try_tilt }

with test_tabs

test "a trial lasts through an edit, unless that takes it off the map" {
  tab = open_tab("/")
  enter(tab, "Hole heights (cm)", "105, 160")
  try_height(tab, 155.0)
  enter(tab, "Width (cm)", "33")
  expect shown(tab) == "155 cm, 20° tilt"
  enter(tab, "Hole heights (cm)", "105")
  expect shown(tab) == "105 cm, 20° tilt"
}

test "picking the suggestion, or opening an example, ends a trial" {
  tab = open_tab("/")
  try_tilt(tab, 15.5)
  try_tilt(tab, 20.0)
  enter(tab, "Hole heights (cm)", "110")
  expect shown(tab) == "110 cm, 20° tilt"
  try_tilt(tab, 15.5)
  open_example(tab, "Check-in hall")
  expect shown(tab) == "105 cm, 20° tilt"
}
