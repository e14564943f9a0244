import test_tabs { css }
import ../fixtures { at, fixed_at }
import ../page_helpers { open_with }

with test_tabs

test "the screen, the shelf, the arcs and the sight lines are drawn to scale" {
  tab = open_with(fixed_at(at(120, 30)))
  expect tab.attribute(css(".glass"), "points") == "-5,-128.7 5,-111.3"
  expect tab.attribute(css(".shelf"), "y") == "-80"
    and tab.attribute(css(".shelf"), "width") == "20"
  expect tab.attribute(css(".lamp"), "x") == "80" and tab.attribute(css(".lamp"), "width") == "40"
  expect tab.attribute(css(".hole"), "cy") == "-120"
  expect tab.attribute(css(".incoming"), "points") == "-5,-128.7 80,-300 120,-300 5,-111.3"
  expect tab.attribute(css(".person-1 .sight"), "points") == "-5,-128.7 40,-160 5,-111.3"
  expect tab.texts(css(".measure")) == ["120 cm", "30° tilt"]
  expect tab.count(css(".person-0 .wheel")) == 1 and tab.count(css(".wheel")) == 1

  // Sam's 60 cm, less 20 cm sideways, leave 56.57 cm around a shoulder at (40, 100).
  expect tab.attribute(css(".person-0 .arc"), "d") == "M5.6,-144.9 A56.6 56.6 0 0 0 -16.5,-98"
}

test "a ray is drawn to the eye that sees glare, and only to that one" {
  tab = open_with(fixed_at(at(120, 30)))
  expect tab.count(css(".glare")) == 1
  expect (tab.attribute(css(".glare"), "points") else "").ends_with(" 40,-120")
  expect tab.texts(css(".side-view .name")) == ["Sam is left out", "Tia"]
}

test "the line that fails is marked" {
  tab = open_with(fixed_at(at(140, 0)))
  expect tab.count(css(".side-view .unmet")) == 1 and tab.count(css(".person-0 .arc.unmet")) == 1
  lower = open_with(fixed_at(at(120, 0)))
  expect lower.count(css(".side-view .unmet")) == 1
    and lower.count(css(".person-1 .sight.unmet")) == 1
}
