import test_tabs { css }
import ./fixtures { at, fixed_at, sam, tia }
import ./page_helpers { open_with }
import ./plan { Traveler }

with test_tabs

test "a saved plan's shared names are told apart" {
  tab = open_with(Plan {
    ..fixed_at(at(140, 0)),
    travelers: [Traveler { ..tia, name: "Sam" }, sam],
  })

  expect tab.texts(css(".answer strong")) == ["It leaves out Sam 2."]
}
