// Steps and questions that the page tests share.
import json
import test_tabs { BrowserTab, css, open_blank_tab, open_tab }
import ./plan { Plan }

// `window` is a width and a height. One that's as narrow as a phone's has a touch screen.
pub fn open_with(plan: Plan, window: (Int, Int)? = none) -> BrowserTab {
  tab = open_blank_tab()
  if window is some((width, height)) {
    if width < 500 { tab.add_touch_screen() }
    tab.resize(width, height)
  }

  tab.store(:local, "plan", json.encode(plan))
  tab.visit("/")
  tab
}

pub fn enter(tab: BrowserTab, field: Str, text: Str) {
  tab.type(field, text)
  tab.press("enter")
}

// The height is in whichever unit the page is showing.
pub fn try_height(tab: BrowserTab, height: F64) { slide(tab, "Try a height", height) }
pub fn try_tilt(tab: BrowserTab, degrees: F64) { slide(tab, "Try a tilt", degrees) }

pub fn try_at(tab: BrowserTab, height: Int, degrees: Int) {
  try_height(tab, F64(height))
  try_tilt(tab, F64(degrees))
}

// A slider counts half units.
fn slide(tab: BrowserTab, slider: Str, amount: F64) { tab.type(slider, "{amount * 2.0}") }

pub fn open_example(tab: BrowserTab, title: Str) {
  tab.click("Examples")
  tab.click(title)
}

// `title` is the entry's whole first line.
pub fn open_earlier_plan(tab: BrowserTab, title: Str) {
  tab.click("Earlier plans")
  tab.click(css("[role=menuitem] span", text: title))
}

// Where a plan is opened from.
pub type Source = link(Plan) | link_in_new_tab(Plan) | example | oldest_earlier_plan

pub fn open_from(tab: BrowserTab, source: Source) {
  match source {
    :link(plan) => tab.visit(written_link(plan))
    :link_in_new_tab(plan) => open_tab(written_link(plan)).close()
    :example => open_example(tab, "A high ceiling")
    :oldest_earlier_plan => {
      tab.click("Earlier plans")
      tab.click(css("[role=menuitem] span", showing: "Plan 1:"))
    }
  }
}

// A link as someone might write it by hand, with nothing escaped or tidied.
pub fn written_link(plan: Plan) -> Text { "/#plan={json.encode(plan)}" }

// Presses Copy link, and gives the address that it copied.
pub fn copy_link(tab: BrowserTab) -> Text {
  tab.click("Copy link")
  link = tab.copied() else panic("a link was copied")
  "/#{link.cut('#').1 else panic("a link has a plan")}"
}

// The address that Copy link gives for a plan, in someone else's browser.
pub fn link_to(plan: Plan) -> Text {
  sender = open_tab(written_link(plan), browser: "sender")
  link = copy_link(sender)
  sender.close()
  link
}

pub fn saved_plan(tab: BrowserTab) -> Plan {
  json.try_decode<Plan>(tab.stored(:local, "plan") else "") else panic("no plan is saved")
}

pub fn headline(tab: BrowserTab) -> Text {
  [only] = tab.texts(css(".answer h2")) else panic("the answer has one heading")
  only
}

// The headline, and then each paragraph.
pub fn answer(tab: BrowserTab) -> List<Text> { tab.texts(css(".answer h2, .answer p")) }

// The side view's setting, which has to be the table's too.
pub fn shown(tab: BrowserTab) -> Text {
  [height, tilt] = tab.texts(css(".measure")) else panic("the side view has two measures")
  expect tab.texts(css(".margins h2"))
    == ["Each traveler at {height} high, tilted {tilt.replace(" tilt", "")}"]
  "{height}, {tilt}"
}

// That setting, and what the badges below the sliders say of it.
pub fn outcome(tab: BrowserTab) -> Text { "{shown(tab)}: {tab.texts(css(".badge")).join(", ")}" }
