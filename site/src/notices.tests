// What a tab says when its plan isn't the one that was opened there.
import json
import test_tabs { BrowserTab, css, open_blank_tab, open_tab, wait }
import ./choice { with_choice }
import ./fixtures { at, hall }
import ./page_helpers { enter, link_to }

with test_tabs

const plan_a = with_choice(hall, at(110, 20))
const plan_b = with_choice(hall, at(120, 10))
const answer_a = "Mount it 110 cm high, tilted 20°"
const answer_b = "Mount it 120 cm high, tilted 10°"
const damaged = "That link is damaged, so the plan below isn't the link's."

// The notices and then the answer, as they come down the page.
fn said(tab: BrowserTab) -> List<Text> { tab.texts(css(".tab-notice p, .answer h2")) }

fn cut_short(link: Str, by: Int) -> Text { link.first_bytes(link.size - by) }

test "a damaged link's warning waits to be seen, in that tab alone" {
  first = open_tab(link_to(plan_a))
  second = open_blank_tab()
  second.visit(cut_short(link_to(plan_b), 30))
  second.hide()
  wait(1m)
  second.show()
  expect said(second) == [damaged, answer_a] and said(first) == [answer_a]
  second.reload()
  expect said(second) == [damaged, answer_a]
  second.click("Dismiss the warning about the link")
  expect said(second) == [answer_a] and second.is_focused(css(".answer"))
  second.reload()
  expect said(second) == [answer_a]
}

test "opening the whole link in that tab takes the warning away" {
  _ = open_tab(link_to(plan_a))
  tab = open_tab(cut_short(link_to(plan_b), 30))
  expect said(tab) == [damaged, answer_a]
  tab.visit(link_to(plan_b))
  expect said(tab) == [answer_b]
  tab.reload()
  expect said(tab) == [answer_b]
}

type Chore = waiting | reloading | editing | undoing | choosing_units | editing_elsewhere

fn do_chore(tab: BrowserTab, chore: Chore) {
  match chore {
    :waiting => wait(1h)
    :reloading => tab.reload()
    :editing => enter(tab, "Viewing limit (°)", "55")
    :undoing => {
      enter(tab, "Viewing limit (°)", "56")
      tab.click("Undo")
    }
    :choosing_units => tab.click("in")
    :editing_elsewhere => enter(open_tab("/"), "Viewing limit (°)", "57")
  }
}

type Source = link | example | earlier_plan

fn open_from(tab: BrowserTab, source: Source) {
  match source {
    :link => tab.visit("/#plan={json.encode(plan_b)}")
    :example => {
      tab.click("Examples")
      tab.click("A high ceiling")
    }
    :earlier_plan => {
      tab.click("Earlier plans")
      tab.click(css("[role=menuitem] span", showing: "Plan 1:"))
    }
  }
}

test "wherever a link is cut, the warning is printed, and lasts until a plan is opened" {
  set_time_limit(120s)
  tab = open_tab(link_to(plan_b))
  tab.visit(link_to(plan_a))
  link = link_to(plan_b)
  for i, chore in Chore.all {
    // These fall at each place in an escape such as %7D, and go on to leave just "#plan=".
    tab.visit(cut_short(link, [1, 2, 3, 100, 501, link.size - "/#plan=".size][i]))
    wait(10s)
    do_chore(tab, chore)
    expect said(tab)[0] == damaged
    tab.set_printing(true)
    expect said(tab)[0] == damaged and tab.texts(css(".tab-notice button")).is_empty()
    tab.set_printing(false)
    open_from(tab, Source.all[i % 3])
    expect said(tab).size == 1
  }
}
