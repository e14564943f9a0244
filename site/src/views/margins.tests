import test_tabs { css }
import ../fixtures { at, fixed_at }
import ../page_helpers { enter, headline, open_with, try_tilt }

with test_tabs

test "the table gives each traveler's margins, rounded against the setting" {
  // These are the cases that findings.tests works out. Tia's light is at atan(140 / 160), and her
  // top edge at -atan(30 / 40), which are 78.06° apart.
  tab = open_with(fixed_at(at(120, 0)))
  expect tab.texts(css(".margins th"))
    == ["Traveler", "Reach", "Viewing angle", "Glare", "Shelf", "Room"]
  expect tab.texts(css(".margins td strong, .margin")) == [
    "Sam", "6.1 cm to spare", "15.7° to spare", "34.3° clear", "30.0 cm clear", "Fits",
    "Tia", "16.1 cm to spare", "8.4° over", "78.0° clear", "30.0 cm clear", "Fits",
  ]
  expect tab.texts(css(".margin.unmet")) == ["8.4° over"]
  expect tab.texts(css(".badge")) == ["Leaves out Tia"]
  expect tab.texts(css(".troubles li"))
    == ["Tia sees the bottom corners at too steep an angle: 8.4° over."]
  tab.click("in")
  expect tab.texts(css(".margin"))[..4]
    == ["2.4 in to spare", "15.7° to spare", "34.3° clear", "11.8 in clear"]
}

test "glare is given as an angle, or as none if the light is behind the screen" {
  // Sam's mirror image sees the top edge at 40.89°, and the light's lower end at 26.89°.
  tab = open_with(fixed_at(at(120, 30)))
  expect tab.texts(css(".answer li")) == [
    "Sam sees the top corners at too steep an angle: 1.2° over.",
    "Sam sees the light reflected in the screen: 14.0° into the glare.",
  ]
  enter(tab, "Distance (cm)", "-200")
  expect tab.count(css(".margin", text: "None")) == 2
  expect tab.texts(css(".margin.unmet")) == ["1.2° over"]
}

test "a trial that the mount doesn't offer is marked, even if it passes" {
  tab = open_with(fixed_at(at(120, 0)))
  try_tilt(tab, 17.0)
  expect tab.texts(css(".margins h2")) == ["Each traveler at 120 cm high, tilted 17°"]
  expect tab.texts(css(".badge")) == ["Not on this mount", "Suits everyone"]
  expect tab.count(css(".margin.unmet")) == 0
  expect headline(tab) == "No setting on this mount suits everyone"
}
