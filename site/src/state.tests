import json
import test_tabs { BrowserTab, css, open_tab, role }
import ./fixtures { at, fixed_at, sam, simple, tia }
import ./page_helpers { enter, open_with, saved_plan }
import ./plan { Traveler }

with test_tabs

type Opening = example | link_here | link_in_new_tab

fn open_another(tab: BrowserTab, opening: Opening, linked: Plan) {
  match opening {
    :example => {
      tab.click("Examples")
      tab.click("A high ceiling")
    }
    :link_here => tab.visit("/#plan={json.encode(linked)}")
    :link_in_new_tab => open_tab("/#plan={json.encode(linked)}").close()
  }
}

// Picks each entry of the menu in turn.
fn plans_on_offer(tab: BrowserTab) -> List<Plan> {
  if not tab.is_visible(role(:button, "Earlier plans")) { return [] }
  tab.click("Earlier plans")
  titles = tab.texts(css("[role=menuitem] span"))
  tab.press("escape")
  var plans = List<Plan>()
  for title in titles {
    tab.click("Earlier plans")
    tab.click(css("[role=menuitem] span", text: title))
    plans.push(saved_plan(tab))
  }

  plans
}

test "however plans are opened, each one that was worked on can be had after a reload" {
  set_time_limit(120s)
  tab = open_with(simple)
  var worked_on = List<Plan>()
  for i, opening in [each(Opening.all), each(Opening.all)] {
    enter(tab, "Light width (cm)", "{50 + i}")
    worked_on.push(saved_plan(tab))
    open_another(tab, opening, fixed_at(at(140 + i, 0)))
  }

  // Bringing one back replaces a plan too, so a second look has to find that one.
  enter(tab, "Light width (cm)", "77")
  last = saved_plan(tab)
  tab.reload()
  expect plans_on_offer(tab) == worked_on.reversed()
  tab.reload()
  expect plans_on_offer(tab) == (worked_on + [last]).reversed()
}

test "an example that wasn't changed, or a plan that's opened over itself, isn't set aside" {
  tab = open_tab("/")
  open_another(tab, :link_here, simple)
  open_another(tab, :link_here, simple)
  expect saved_plan(tab) == simple and plans_on_offer(tab).is_empty()
}

test "a saved plan's shared names are told apart" {
  tab = open_with(Plan {
    ..fixed_at(at(140, 0)),
    travelers: [Traveler { ..tia, name: "Sam" }, sam],
  })

  expect tab.texts(css(".answer strong")) == ["It leaves out Sam 2."]
}
