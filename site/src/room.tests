// A screen has to fit between the floor and the light.
import test_tabs { css }
import ./examples { Example }
import ./page_helpers { enter, open_with }
import ./plan { Light, Mount, Plan, Screen, Shelf, Traveler }
import ./units { cm, degree }

const hall = Example.check_in_hall.plan()

// At 20°, its bottom edge is 35 cm × cos 20° below the hole, which is 32.89 cm.
const near_floor = Plan {
  ..hall,
  screen: Screen { ..hall.screen, height: 70 * cm },
  shelf: Shelf { ..hall.shelf, depth: 0 },
  mount: Mount { holes: [30 * cm], stops: [20 * degree, 38 * degree] },
  view_limit: 70 * degree,
  travelers: [Traveler { ..hall.travelers[0], eye_height: 90 * cm, reach: 85 * cm, gap: 30 * cm }],
}

// The light is behind the kiosk, and nowhere near the screen.
const near_light = Plan {
  ..hall,
  screen: Screen { ..hall.screen, height: 50 * cm },
  mount: Mount { holes: [180 * cm], stops: [0] },
  light: Light { ..hall.light, distance: -100 * cm, height: 200 * cm },
  view_limit: 70 * degree,
  travelers: [hall.travelers[2]],
}

test "a screen that's into the floor isn't suggested" with test_tabs {
  tab = open_with(near_floor)
  expect tab.texts(css(".answer h2")) == ["Mount it 30 cm high, tilted 38°"]
  expect tab.has_text(css(".answer p"), " at 1 of the mount's 2 settings.")
  tab.type("Try a tilt", "40")
  expect tab.texts(css(".badge")) == ["Leaves out Maya"]
  expect tab.texts(css(".troubles li")) == ["The screen is 2.9 cm below the floor."]
  expect tab.texts(css(".margin.unmet")) == ["2.9 cm below the floor"]
}

test "a screen may be level with the light, but no higher" with test_tabs {
  tab = open_with(near_light)
  expect tab.texts(css(".answer h2")) == ["No setting on this mount suits everyone"]
  expect tab.texts(css(".answer p"))
    == ["The closest is 180 cm high, tilted 0°. It leaves out Jonas."]
  expect tab.texts(css(".answer li")) == ["The screen is 5.0 cm above the light."]
  expect tab.texts(css(".margin.unmet")) == ["5.0 cm above the light"]
  enter(tab, "Hole heights (cm)", "175, 180")
  expect tab.texts(css(".answer h2")) == ["Mount it 175 cm high, tilted 0°"]
  expect tab.has_text(css(".answer p"), " at 1 of the mount's 2 settings.")
}
