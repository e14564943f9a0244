import test_tabs { css, open_tab }
import ./fixtures { at, fixed_at, sam, simple, tia }
import ./page_helpers { copy_link, enter, open_from, open_with, saved_plan }
import ./plan { Plan, Traveler }

with test_tabs

test "a link opens the same plan in another browser, just once" {
  sent = Plan { ..simple, travelers: [Traveler { ..sam, name: "Zoë #1 & 100%+" }] }
  sender = open_with(sent)
  link = copy_link(sender)
  expect sender.copied() is some(whole) and whole.starts_with("http") and not whole.contains(" ")

  receiver = open_tab(link, browser: "another")
  expect saved_plan(receiver) == sent and receiver.is_enabled("Undo")
  enter(receiver, "Width (cm)", "31")
  receiver.reload()
  expect receiver.value("Width (cm)") == "31"
}

test "the page says that a link was copied, and that one was opened" {
  sender = open_tab("/")
  link = copy_link(sender)
  expect sender.is_visible("Copied a link to this plan.")
  expect open_tab(link, browser: "another")
    .is_visible("Opened the link's plan. If it replaced one of yours, that's under Earlier plans.")
}

type RefusingCopier {}

RefusingCopier is Copier {
  fn put(self, _link: Str) -> Copier.put { :refused }
}

test "it says so if the browser refuses to copy" with Copier = RefusingCopier {} {
  tab = open_tab("/")
  tab.click("Copy link")
  expect tab.is_visible("This browser wouldn't copy the link.")
  expect not tab.is_visible("Copied a link to this plan.")
}

test "a link that's cut short or out of range changes nothing" {
  whole = json.encode(simple)
  tab = open_with(simple)
  tab.visit("/#plan={each(Text(whole.first_bytes(90)), whole.replace("4500", "9000"))}")
  expect tab.is_visible("That link is damaged, so the plan below isn't the link's.")
  expect saved_plan(tab) == simple
}

test "a link with a shared or blank name still says just who is left out" {
  travelers: List<Traveler> = [Traveler { ..tia, name: "Sam " }, sam, Traveler { ..sam, name: "" }]
  tab = open_with(simple)
  open_from(tab, :link(Plan { ..fixed_at(at(140, 0)), travelers }))
  expect tab.texts(css(".answer strong")) == ["It leaves out Sam 2 and Traveler."]
  expect saved_plan(tab).travelers.map(it => it.name) == ["Sam", "Sam 2", "Traveler"]
}
