// An arm can't go through the glass.
import test_tabs { css }
import ./fixtures { hall }
import ./page_helpers { enter, headline, open_with }
import ./plan { Mount, Plan, Shelf, Traveler }
import ./units { cm, degree }

// Maya's shoulder is 16.13 cm from the bottom edge, and under the plane of the screen. With 27 cm
// of glass and 17 cm sideways, she needs hypot(43.13, 17), which is 46.36 cm.
const nearly_flat = Plan {
  ..hall,
  shelf: Shelf { ..hall.shelf, depth: 0 },
  mount: Mount { holes: [110 * cm], stops: [80 * degree] },
  view_limit: 80 * degree,
  travelers: [Traveler { ..hall.travelers[0], reach: 45 * cm, gap: 10 * cm }],
}

test "from under the screen, an arm has to go over its edge" with test_tabs {
  tab = open_with(nearly_flat)
  expect tab.texts(css(".answer strong")) == ["It leaves out Maya."]
  expect tab.texts(css(".answer li")) == ["Maya can't reach the top corners: 1.4 cm short."]
  expect tab.count(css(".arc.unmet")) == 1
  tab.click("Travelers")
  enter(tab, "Reach (cm)", "47")
  expect headline(tab) == "Mount it 110 cm high, tilted 80°"
  expect tab.texts(css(".margin"))[0] == "0.6 cm to spare"
  expect tab.count(css(".arc.unmet")) == 0
}

test "the arm is drawn over the edge and along the glass, and its arc is around that edge"
    with test_tabs {
  // 45 cm, less 17 cm sideways, leave 41.67 cm. Past the edge that's 25.54 cm, of 27 cm of glass.
  tab = open_with(nearly_flat)
  expect tab.attribute(css(".glass"), "points") == "-13.3,-112.3 13.3,-107.7"
  expect tab.attribute(css(".arm"), "points") == "23.3,-95 13.3,-107.7 -11.9,-112.1"
  expect tab.attribute(css(".arc"), "d")
    == "M-8.8,-120.4 A25.5 25.5 0 0 0 -11.9,-112.1 A25.5 25.5 0 0 0 -11.9,-103.2"
}
