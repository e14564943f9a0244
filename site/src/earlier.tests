import test_tabs { BrowserTab, css, open_blank_tab, wait }
import ./page_helpers { enter }

with test_tabs

fn set_aside_shelf(tab: BrowserTab, depth: Int) {
  enter(tab, "Shelf depth (cm)", "{depth}")
  tab.click("Examples")
  tab.click("Check-in hall")
}

// The text of one part of each entry, newest first.
fn listed(tab: BrowserTab, part: Str) -> List<Text> {
  tab.click("Earlier plans")
  texts = tab.texts(css("[role=menuitem] {part}"))
  tab.press("escape")
  texts
}

test "plans that read the same are told apart by when they were set aside" {
  tab = open_blank_tab()
  tab.set_time_zone("Asia/Tokyo")
  tab.visit("/")
  for depth in 30..=32 {
    set_aside_shelf(tab, depth)
    wait(20s)
  }

  tab.reload()
  expect listed(tab, "small") == [
    "Set aside Mar 1, 2027, 6:00:40 PM",
    "Set aside Mar 1, 2027, 6:00:20 PM",
    "Set aside Mar 1, 2027, 6:00:00 PM",
  ]
}
