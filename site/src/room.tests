// A screen has to fit between the floor and the light.
import test_tabs { css }
import ./fixtures { at, hall, near_light }
import ./page_helpers { enter, headline, open_with, try_tilt }
import ./plan { Mount, Plan, Screen, Setting, Shelf, Traveler }
import ./suggestion { suggest }
import ./survey { Survey }
import ./units { cm, degree }
import ./verdict { left_out, passes }

// At 20°, its bottom edge is 35 cm × cos 20° below the hole, which is 32.89 cm.
const near_floor = Plan {
  ..hall,
  screen: Screen { ..hall.screen, height: 70 * cm },
  shelf: Shelf { ..hall.shelf, depth: 0 },
  mount: Mount { holes: [30 * cm], stops: [20 * degree, 38 * degree] },
  view_limit: 70 * degree,
  travelers: [Traveler { ..hall.travelers[0], eye_height: 90 * cm, reach: 85 * cm, gap: 30 * cm }],
}

test "a screen that's into the floor isn't suggested" with test_tabs {
  tab = open_with(near_floor)
  expect headline(tab) == "Mount it 30 cm high, tilted 38°"
  expect tab.has_text(css(".answer p"), " at 1 of the mount's 2 settings.")
  expect tab.count(css(".glass")) == 1 and tab.count(css(".glass.unmet")) == 0
  try_tilt(tab, 20.0)
  expect tab.count(css(".glass.unmet")) == 1
  expect tab.texts(css(".badge")) == ["Leaves out Maya"]
  expect tab.texts(css(".troubles li")) == ["The screen is 2.9 cm below the floor."]
  expect tab.texts(css(".margin.unmet")) == ["2.9 cm below the floor"]
}

test "a screen may be level with the light, but no higher" with test_tabs {
  tab = open_with(near_light)
  expect headline(tab) == "No setting on this mount suits everyone"
  expect tab.texts(css(".answer p"))
    == ["The closest is 180 cm high, tilted 0°. It leaves out Jonas."]
  expect tab.texts(css(".answer li")) == ["The screen is 5.0 cm above the light."]
  expect tab.texts(css(".margin.unmet")) == ["5.0 cm above the light"]
  enter(tab, "Hole heights (cm)", "175, 180")
  expect headline(tab) == "Mount it 175 cm high, tilted 0°"
  expect tab.has_text(css(".answer p"), " at 1 of the mount's 2 settings.")
}

test "an edge may be level with the floor or the light, and not a tenth of a millimeter past" {
  plan = Plan {
    ..near_floor,
    view_limit: 85 * degree,
    travelers: [Traveler { ..near_floor.travelers[0], reach: 150 * cm }],
  }

  expect passes(plan, at(35, 0)) and not passes(plan, Setting { height: 35 * cm - 1, tilt: 0 })
  expect passes(near_light, at(175, 0))
  expect not passes(near_light, Setting { height: 175 * cm + 1, tilt: 0 })
}

test "everyone is left out, and the overlap is said once, before their own troubles"
    with test_tabs {
  tab = open_with(Plan { ..near_light, travelers: hall.travelers[1..] })
  expect tab.texts(css(".answer strong")) == ["It leaves out Lin and Jonas."]

  // Lin's shoulder is hypot(17, 79, 36) from the top corners, which is 88.46 cm.
  expect tab.texts(css(".answer li"))
    == ["The screen is 5.0 cm above the light.", "Lin can't reach the top corners: 24.5 cm short."]

  tab.click("in")
  expect tab.texts(css(".margin.unmet"))
    == ["9.7 in short", "2.0 in above the light", "2.0 in above the light"]
}

test "the overlap is a miss like any other, when the closest is chosen" {
  // Jonas needs hypot(17, 43, 50) at 180 cm, which is 68.1 cm, and hypot(17, 57, 50) at 130 cm,
  // which is 77.7 cm. The overlap at 180 cm is 5 cm.
  var plan = Plan { ..near_light, mount: Mount { holes: [130 * cm, 180 * cm], stops: [0] } }
  plan.travelers[0].reach = 73 * cm
  expect left_out(plan, at(130, 0)).size == 1 and suggest(plan) == at(130, 0)
  plan.travelers[0].reach = 72 * cm
  expect suggest(plan) == at(180, 0)
}

test "a screen that only just fits is suggested, if it suits the traveler best" {
  // It's level with the light at 175 cm, and is farther from Jonas's shoulder at 140 cm.
  plan = Plan { ..near_light, mount: Mount { holes: [140 * cm, 175 * cm], stops: [0] } }
  expect passes(plan, at(140, 0)) and suggest(plan) == at(175, 0)
}

test "the map's edges say where the screen meets the floor or the light" with test_tabs {
  (plan, trouble) = each((near_floor, "below the floor."), (near_light, "above the light."))
  tab = open_with(plan)
  [edge] = tab.texts(css(".edges li.need-room")) else panic("there's one such edge")
  expect edge.ends_with(" edge: The screen is {trouble}")
}

test "the shading stops at the floor and the light, even where it's for only some travelers" {
  var plan = each(near_floor, near_light)
  plan.mount.holes = [30 * cm, 60 * cm, 170 * cm, 180 * cm]
  has_short_arm = each(false, true)
  if has_short_arm {
    plan.travelers.push(Traveler { ..hall.travelers[1], reach: 10 * cm })
  }

  survey = Survey(plan, suggest(plan))
  expect survey.without.is_empty() != has_short_arm
  expect survey.edges.any(edge => edge.cause.need == :room)
  for corner in survey.shaded.patches.flat_map(it => it) {
    rise = F64(plan.screen.height) / 2.0 * (F64(corner.tilt) / 100.0).to_radians().cos()
    expect rise - 0.5 <= F64(corner.height) <= F64(plan.light.height) - rise + 0.5
  }
}
