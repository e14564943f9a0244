// What a tab says when its plan isn't the one that was opened there.
import test_tabs { BrowserTab, css, open_blank_tab, open_tab, wait }
import ./choice { with_choice }
import ./fixtures { at, hall }
import ./page_helpers { link_to }

with test_tabs

const plan_a = with_choice(hall, at(110, 20))
const plan_b = with_choice(hall, at(120, 10))
const answer_a = "Mount it 110 cm high, tilted 20°"
const answer_b = "Mount it 120 cm high, tilted 10°"
const damaged = "That link is damaged, so the plan below isn't the link's."

// The notices and then the answer, as they come down the page.
fn said(tab: BrowserTab) -> List<Text> { tab.texts(css(".tab-notice p, .answer h2")) }

fn cut_short(link: Str, by: Int) -> Text { link.first_bytes(link.size - by) }

test "a damaged link's warning waits to be seen, in that tab alone" {
  first = open_tab(link_to(plan_a))
  second = open_blank_tab()
  second.visit(cut_short(link_to(plan_b), 30))
  second.hide()
  wait(1m)
  second.show()
  expect said(second) == [damaged, answer_a] and said(first) == [answer_a]
  second.reload()
  expect said(second) == [damaged, answer_a]
  second.click("Dismiss the warning about the link")
  expect said(second) == [answer_a] and second.is_focused(css(".answer"))
  second.reload()
  expect said(second) == [answer_a]
}

test "opening the whole link in that tab takes the warning away" {
  _ = open_tab(link_to(plan_a))
  tab = open_tab(cut_short(link_to(plan_b), 30))
  expect said(tab) == [damaged, answer_a]
  tab.visit(link_to(plan_b))
  expect said(tab) == [answer_b]
  tab.reload()
  expect said(tab) == [answer_b]
}
