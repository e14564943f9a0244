// Earlier plans, from the page: which plans go there, their dates, and removing one.
import json
import test_tabs { BrowserTab, css, open_blank_tab, open_tab, role, wait }
import ./fixtures { at, fixed_at, simple }
import ./page_helpers {
  Source, enter, open_earlier_plan, open_example, open_from, open_with, saved_plan,
}
import ./plan { Plan }
import ./units { cm }

with test_tabs

fn set_aside_shelf(tab: BrowserTab, depth: Int) {
  enter(tab, "Shelf depth (cm)", "{depth}")
  open_example(tab, "Check-in hall")
}

// The text of one part of each entry, newest first.
fn listed(tab: BrowserTab, part: Str) -> List<Text> {
  tab.click("Earlier plans")
  texts = tab.texts(css("[role=menuitem] {part}"))
  tab.press("escape")
  texts
}

// Picks each entry of the menu in turn.
fn plans_on_offer(tab: BrowserTab) -> List<Plan> {
  if not tab.is_visible(role(:button, "Earlier plans")) { return [] }
  var offered = List<Plan>()
  for title in listed(tab, "span") {
    open_earlier_plan(tab, title)
    offered.push(saved_plan(tab))
  }

  offered
}

test "however plans are opened, each one that was worked on can be had after a reload" {
  set_time_limit(120s)
  tab = open_with(simple)
  var worked_on = List<Plan>()
  for i, kind in [each(0..3), each(0..3)] {
    enter(tab, "Light width (cm)", "{50 + i}")
    worked_on.push(saved_plan(tab))
    linked = fixed_at(at(140 + i, 0))
    open_from(tab, [Source.example, :link(linked), :link_in_new_tab(linked)][kind])
  }

  // Bringing one back replaces a plan too, so a second look has to find that one.
  enter(tab, "Light width (cm)", "77")
  last = saved_plan(tab)
  tab.reload()
  expect plans_on_offer(tab) == worked_on.reversed()
  tab.reload()
  expect plans_on_offer(tab) == (worked_on + [last]).reversed()
}

test "an example that wasn't changed, or a plan that's opened over itself, isn't set aside" {
  tab = open_tab("/")
  open_from(tab, :link(simple))
  open_from(tab, :link(simple))
  expect saved_plan(tab) == simple and plans_on_offer(tab).is_empty()
}

test "the plan that a link replaced can be brought back once the link's tab is closed" {
  own = open_with(simple)
  enter(own, "Width (cm)", "31")
  open_from(own, :link_in_new_tab(fixed_at(at(140, 0))))
  expect own.value("Width (cm)") == "40"
  expect own.is_visible("Earlier plans")
  open_earlier_plan(own, "Plan 1: 31 × 20 cm, 2 travelers")
  expect own.value("Width (cm)") == "31"
}

test "plans that read the same are told apart by when they were set aside" {
  set_time_limit(120s)
  tab = open_blank_tab()
  tab.set_time_zone("Asia/Tokyo")
  tab.visit("/")
  for depth in 30..=32 {
    set_aside_shelf(tab, depth)
    wait(20s)
  }

  tab.reload()
  expect listed(tab, "small") == [
    "Set aside Mar 1, 2027, 6:00:40 PM",
    "Set aside Mar 1, 2027, 6:00:20 PM",
    "Set aside Mar 1, 2027, 6:00:00 PM",
  ]
}

const plans = List.filled_by(4, i => fixed_at(at(140 + i, 0)))

// The first two are stored as they were before there were dates, and the third is open.
fn open_with_undated() -> BrowserTab {
  tab = open_blank_tab()
  tab.store(:local, "earlier_plans", json.encode(plans[..2]))
  tab.store(:local, "plan", json.encode(plans[2]))
  tab.visit("/")
  tab
}

fn stored_plans(tab: BrowserTab) -> List<Plan> {
  json.try_decode<List<Plan>>(tab.stored(:local, "earlier_plans") else "") else panic("unreadable")
}

test "a plan keeps its first date, or its lack of one, however often it's set aside" {
  set_time_limit(120s)
  tab = open_with_undated()
  open_from(tab, :link(plans[3]))
  dates = listed(tab, "small")
  expect dates.size == 1 and dates[0].starts_with("Set aside Mar 1, 2027, 9:00")

  // The last plan goes into the list a day later, and then one that's there is set aside again.
  wait(24h)
  open_from(tab, :link(plans[each(0..3)]))
  wait(24h)
  open_from(tab, :link(plans[3]))
  tab.reload()
  [newest, first] = listed(tab, "small") else panic("two plans have dates")
  expect newest.starts_with("Set aside Mar 2, 2027, 9:00") and first == dates[0]
  expect stored_plans(tab) == plans and saved_plan(tab) == plans[3]
}

fn start_to_remove(tab: BrowserTab, number: Int) {
  tab.click("Earlier plans")
  tab.click("Remove plan {number}")
}

test "an earlier plan is removed after asking, and stays gone" {
  set_time_limit(120s)
  tab = open_tab("/")
  for depth in 30..=32 { set_aside_shelf(tab, depth) }
  start_to_remove(tab, 2)
  expect tab.has_text(css("dialog"), "Remove plan 2?")
  expect tab.has_text(css("dialog"), "34 × 27 cm, 3 travelers. Set aside Mar 1, 2027, 9:00")
  tab.click("Cancel")
  expect listed(tab, "small").size == 3
  start_to_remove(tab, 2)
  tab.click("Remove")
  tab.reload()
  expect listed(tab, "small").size == 2
  expect stored_plans(tab).map(it => it.shelf.depth) == [30 * cm, 32 * cm]
  expect tab.value("Shelf depth (cm)") == "22"

  // A slot can keep a copy of what it overwrote, which would still have the travelers' names.
  expect tab.stored(:local, "earlier_plans.replaced") is none
}

// Opens the menu, goes down it to that plan's Remove, and picks it.
fn start_to_remove_by_keys(tab: BrowserTab, number: Int) {
  tab.press_in("Earlier plans", "down")
  for _ in 0..8 {
    if not tab.is_focused("Remove plan {number}") { tab.press("down") }
  }

  tab.press("enter")
}

test "the keyboard removes any one plan, dated or not, and touches nothing else" {
  set_time_limit(120s)
  tab = open_with_undated()
  open_from(tab, :link(plans[3]))

  // The open plan is in the list too.
  open_from(tab, :link(plans[1]))
  dates = listed(tab, "small")
  index = each(0..4)
  start_to_remove_by_keys(tab, index + 1)
  tab.press("escape")
  expect stored_plans(tab) == plans and tab.is_focused("Earlier plans")
  start_to_remove_by_keys(tab, index + 1)
  expect tab.is_focused("Cancel")
  tab.press("tab")
  tab.press("enter")
  expect tab.is_focused("Earlier plans")
  tab.reload()
  expect stored_plans(tab) == plans[..index] + plans[index + 1..] and saved_plan(tab) == plans[1]
  expect listed(tab, "small") == if index < 2 { dates } else { [dates[index - 2]] }
}

test "the plan that was asked about goes, whatever another tab does meanwhile" {
  set_time_limit(120s)
  tab = open_with_undated()
  other = open_tab("/")
  start_to_remove(tab, 2)
  open_from(other, :link(plans[3]))
  number = each(1, 2, 3)
  start_to_remove(other, number)
  other.click("Remove")
  tab.click("Remove")
  expect stored_plans(tab) == plans[..3].filter(it => it != plans[1] and it != plans[number - 1])
  expect listed(other, "span").size == stored_plans(tab).size
}

test "the menu goes with the last plan, and the focus stays in the toolbar" {
  tab = open_with_undated()
  for _ in 0..2 {
    start_to_remove(tab, 1)
    tab.click("Remove")
  }

  expect not tab.is_visible("Earlier plans") and tab.is_focused(css(".masthead .row"))
  expect stored_plans(tab).is_empty()
}
