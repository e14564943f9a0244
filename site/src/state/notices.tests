// What a tab says when its plan isn't the one that was opened there.
import json
import random
import test_tabs { BrowserTab, css, open_blank_tab, open_tab, wait }
import ../choice { with_choice }
import ../fixtures { at, hall }
import ../page_helpers { Source, enter, link_to, open_from, open_with, saved_plan }
import ../plan { Plan }

with test_tabs

const plan_a = with_choice(hall, at(110, 20))
const plan_b = with_choice(hall, at(120, 10))
const answer_a = "Mount it 110 cm high, tilted 20°"
const answer_b = "Mount it 120 cm high, tilted 10°"
const damaged = "That link is damaged, so the plan below isn't the link's."
const dismiss_damage = "Dismiss the warning about the link"

// The notices and then the answer, as they come down the page.
fn said(tab: BrowserTab) -> List<Text> { tab.texts(css(".tab-notice p, .answer h2")) }

fn cut_short(link: Str, by: Int) -> Text { link.first_bytes(link.size - by) }

test "a damaged link's warning waits to be seen, in that tab alone" {
  first = open_tab(link_to(plan_a))
  second = open_blank_tab()
  second.visit(cut_short(link_to(plan_b), 30))
  second.hide()
  wait(1m)
  second.show()
  expect said(second) == [damaged, answer_a] and said(first) == [answer_a]
  second.reload()
  expect said(second) == [damaged, answer_a]
  second.click(dismiss_damage)
  expect said(second) == [answer_a] and second.is_focused(css(".answer"))
  second.reload()
  expect said(second) == [answer_a]
}

test "opening the whole link in that tab takes the warning away" {
  _ = open_tab(link_to(plan_a))
  tab = open_tab(cut_short(link_to(plan_b), 30))
  expect said(tab) == [damaged, answer_a]
  tab.visit(link_to(plan_b))
  expect said(tab) == [answer_b]
  tab.reload()
  expect said(tab) == [answer_b]
}

type Chore = waiting | reloading | editing | undoing | choosing_units | editing_elsewhere

fn do_chore(tab: BrowserTab, chore: Chore) {
  match chore {
    :waiting => wait(1h)
    :reloading => tab.reload()
    :editing => enter(tab, "Viewing limit (°)", "55")
    :undoing => {
      enter(tab, "Viewing limit (°)", "56")
      tab.click("Undo")
    }
    :choosing_units => tab.click("in")
    :editing_elsewhere => enter(open_tab("/"), "Viewing limit (°)", "57")
  }
}

test "wherever a link is cut, the warning is printed, and lasts until a plan is opened" {
  set_time_limit(120s)
  tab = open_tab(link_to(plan_b))
  tab.visit(link_to(plan_a))
  link = link_to(plan_b)
  sources: List<Source> = [:link(plan_b), :example, :oldest_earlier_plan]
  for i, chore in Chore.all {
    // These fall at each place in an escape such as %7D, and go on to leave just "#plan=".
    tab.visit(cut_short(link, [1, 2, 3, 100, 501, link.size - "/#plan=".size][i]))
    wait(10s)
    do_chore(tab, chore)
    expect said(tab)[0] == damaged
    tab.set_printing(true)
    expect said(tab)[0] == damaged and tab.texts(css(".tab-notice button")).is_empty()
    tab.set_printing(false)
    open_from(tab, sources[i % 3])
    expect said(tab).size == 1
  }
}

const swapped = "Another tab opened a different plan, so this isn't the one you had here."
const dismiss_swap = "Dismiss the notice about another tab"
const bring_back = "Bring mine back"

fn gives_choice(tab: BrowserTab, answer: Str) -> Bool {
  said(tab) == [answer] and tab.has_text(css(".answer"), "You chose this one.")
}

test "a tab says when another opens a different link, and can bring its own back" {
  set_time_limit(120s)
  first = open_tab(link_to(plan_a))
  second = open_tab(link_to(plan_b))
  expect gives_choice(second, answer_b) and said(first) == [swapped, answer_b]
  wait(1m)
  first.reload()
  first.set_printing(true)
  expect said(first) == [swapped, answer_b] and not first.is_visible(bring_back)
  first.set_printing(false)
  first.click(bring_back)
  expect gives_choice(first, answer_a) and first.is_focused(css(".answer"))
  expect said(second) == [swapped, answer_a]
  earlier = json.decode<List<Plan>>(first.stored(:local, "earlier_plans") else "")
  expect earlier == [plan_a, plan_b]
}

test "each of three tabs brings back the plan that it had before its notice" {
  set_time_limit(120s)
  first = open_tab(link_to(plan_a))
  second = open_tab(link_to(plan_b))
  open_from(open_tab("/"), :example)
  first.click(bring_back)
  expect gives_choice(first, answer_a)
  second.click(bring_back)
  expect gives_choice(second, answer_b)
}

test "the notice goes when its plan comes back by Undo, and Redo brings it again" {
  first = open_tab(link_to(plan_a))
  second = open_tab(link_to(plan_b))
  second.click("Undo")
  expect gives_choice(first, answer_a) and gives_choice(second, answer_a)
  second.click("Redo")
  expect said(first) == [swapped, answer_b] and gives_choice(second, answer_b)
}

test "tabs follow each other's edits with no notice" {
  (first, second) = (open_tab("/"), open_tab("/"))
  enter(first, "Viewing limit (°)", "55")
  for tab in [first, second] { expect said(tab) == ["Mount it 115 cm high, tilted 10°"] }
}

test "a notice outlasts another tab's change of units, and a bad earlier plan changes no answer" {
  set_time_limit(120s)
  in_inches = "Mount it 47.24 in high, tilted 10°"
  first = open_tab(link_to(plan_a))
  second = open_tab(link_to(plan_b))
  second.click("in")
  expect said(first) == [swapped, in_inches] and second.is_visible("Earlier plans")

  // A viewing limit of 90° is past its field's limit.
  earlier = second.stored(:local, "earlier_plans") else panic("a plan was set aside")
  second.store(:local, "earlier_plans", earlier.replace(`"view_limit":5000`, `"view_limit":9000`))
  second.reload()
  expect not second.is_visible("Earlier plans") and gives_choice(second, in_inches)
  expect second.texts(css(".alert, [role=alert]")).all(it => it.is_empty())
}

// The plan that a tab's user takes to be theirs, and whether they're owed a notice.
data Belief { mine: Plan, is_owed: Bool = false }

type Deed = open_link | open_example | amend | undo | redo | reload | dismiss | take_back

table button_for(deed: Deed) -> Str? {
  :undo      => "Undo"
  :redo      => "Redo"
  :dismiss   => dismiss_swap
  :take_back => bring_back
  else       => none
}

test "whatever three tabs do, each has its own plan or says that it hasn't" {
  set_time_limit(240s)
  var dice = random.new(u64(each(0..6)))
  tabs = [open_with(hall), open_tab("/"), open_tab("/")]
  var beliefs = List.filled(3, Belief { mine: hall })

  // For each step of Undo and of Redo, whether it's an edit, and not a change of plan.
  var past = List<Bool>(), future = List<Bool>(), actor = 0
  for _ in 0..40 {
    if dice.below(3) == 0 { actor = dice.below(3) }
    (tab, deed) = (tabs[actor], Deed.all[dice.below(Deed.all.size)])
    before = saved_plan(tab)
    if button_for(deed) is some(button) {
      if not tab.is_visible(button) or tab.is_disabled(button) { continue }
      tab.click(button)
    }

    match deed {
      :open_link => open_from(tab, :link([plan_a, plan_b, hall][dice.below(3)]))
      :open_example => open_from(tab, :example)
      :amend => enter(tab, "Viewing limit (°)", "{50 + dice.below(3)}")
      :reload => tab.reload()
      :take_back => expect saved_plan(tab) == beliefs[actor].mine
      else => {}
    }

    now = saved_plan(tab)
    var is_edit = deed == :amend
    if deed == :undo {
      is_edit = past.pop() else panic("there was a step to undo")
      future.push(is_edit)
    } else if deed == :redo {
      is_edit = future.pop() else panic("there was a step to redo")
      past.push(is_edit)
    } else if now != before {
      past.push(is_edit)
    }

    for i, watcher in tabs {
      edit belief = beliefs[i]
      has_taken = i == actor and deed is :open_link | :open_example | :dismiss
      if has_taken or (not belief.is_owed and (is_edit or i == actor)) { belief.mine = now }
      belief.is_owed = belief.mine != now
      expect watcher.is_visible(swapped) == belief.is_owed
      expect said(watcher).last() == said(tab).last()
    }
  }
}

test "of two links that are opened at the same moment, the one that's overwritten says so" {
  tabs = [open_tab(link_to(plan_a)), open_blank_tab()]
  slower_save = tabs[0].stored(:local, "plan")
  tabs[1].visit(link_to(plan_b))

  // The first tab's save was made before it heard of the second's, and lands after it.
  tabs[1].store(:local, "plan", slower_save)
  expect gives_choice(tabs[0], answer_a) and said(tabs[1]) == [swapped, answer_a]
  tabs[1].click(bring_back)
  expect gives_choice(tabs[1], answer_b) and said(tabs[0]) == [swapped, answer_b]
}

test "a tab that slept through a change learns at its reload whether that was an edit" {
  tab = open_tab(link_to(plan_a))
  elsewhere = open_blank_tab(browser: "elsewhere")
  elsewhere.store(:local, "plan", tab.stored(:local, "plan"))
  elsewhere.visit("/")
  is_replaced = each(true, false)
  if is_replaced { elsewhere.visit(link_to(hall)) }
  enter(elsewhere, "Viewing limit (°)", "55")
  tab.store(:local, "plan", elsewhere.stored(:local, "plan"), is_heard: false)
  tab.reload()
  expect said(tab)
    == if is_replaced { [swapped, "Mount it 115 cm high, tilted 10°"] } else { [answer_a] }
}

test "a tab can have both notices, and each is dismissed alone" {
  _ = open_with(plan_a)
  tab = open_tab(cut_short(link_to(plan_b), 30))
  _ = open_tab(link_to(plan_b))
  expect said(tab) == [damaged, swapped, answer_b]
  (button, left) = each((dismiss_swap, damaged), (dismiss_damage, swapped))
  tab.click(button)
  tab.reload()
  expect said(tab) == [left, answer_b]
}

test "with storage full, a tab still warns of a damaged link, and blames no other tab" {
  tab = open_with(plan_a)
  (whole, cut) = (link_to(plan_b), cut_short(link_to(plan_b), 30))
  tab.set_storage_full(true)
  tab.visit(cut)
  expect said(tab) == [damaged, answer_a]
  tab.visit(whole)
  expect said(tab) == [answer_b]
}
