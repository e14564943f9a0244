import test_tabs { BrowserTab, css, open_tab, role }
import ./fixtures { at, fixed_at, sam, simple, tia }
import ./page_helpers { Source, enter, open_earlier_plan, open_from, open_with, saved_plan }
import ./plan { Traveler }

with test_tabs

// Picks each entry of the menu in turn.
fn plans_on_offer(tab: BrowserTab) -> List<Plan> {
  if not tab.is_visible(role(:button, "Earlier plans")) { return [] }
  tab.click("Earlier plans")
  titles = tab.texts(css("[role=menuitem] span"))
  tab.press("escape")
  var plans = List<Plan>()
  for title in titles {
    open_earlier_plan(tab, title)
    plans.push(saved_plan(tab))
  }

  plans
}

test "however plans are opened, each one that was worked on can be had after a reload" {
  set_time_limit(120s)
  tab = open_with(simple)
  var worked_on = List<Plan>()
  for i, kind in [each(0..3), each(0..3)] {
    enter(tab, "Light width (cm)", "{50 + i}")
    worked_on.push(saved_plan(tab))
    linked = fixed_at(at(140 + i, 0))
    open_from(tab, [Source.example, :link(linked), :link_in_new_tab(linked)][kind])
  }

  // Bringing one back replaces a plan too, so a second look has to find that one.
  enter(tab, "Light width (cm)", "77")
  last = saved_plan(tab)
  tab.reload()
  expect plans_on_offer(tab) == worked_on.reversed()
  tab.reload()
  expect plans_on_offer(tab) == (worked_on + [last]).reversed()
}

test "an example that wasn't changed, or a plan that's opened over itself, isn't set aside" {
  tab = open_tab("/")
  open_from(tab, :link(simple))
  open_from(tab, :link(simple))
  expect saved_plan(tab) == simple and plans_on_offer(tab).is_empty()
}

test "a saved plan's shared names are told apart" {
  tab = open_with(Plan {
    ..fixed_at(at(140, 0)),
    travelers: [Traveler { ..tia, name: "Sam" }, sam],
  })

  expect tab.texts(css(".answer strong")) == ["It leaves out Sam 2."]
}
