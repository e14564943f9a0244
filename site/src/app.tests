import test_tabs { css, open_tab }

with test_tabs

test "an example and the choice of units last through a reload" {
  tab = open_tab("/")

  // The next hole up passes too, but there Maya is only about 1° clear of the glare.
  expect tab.texts(css(".answer h2")) == ["Mount it 105 cm high, tilted 20°"]
  tab.click("Examples")
  tab.click("A deep bag shelf")
  tab.click("in")
  tab.reload()
  expect tab.texts(css(".answer strong")) == ["It leaves out Maya."]
  expect tab.attribute("in", "aria-pressed") == "true"
}
