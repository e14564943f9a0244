import test_tabs { open_tab }
import ./fixtures { sam, simple }
import ./page_helpers { enter, open_with, saved_plan }
import ./plan { Traveler }

with test_tabs

test "a link opens the same plan in another browser, just once" {
  sent = Plan { ..simple, travelers: [Traveler { ..sam, name: "Zoë #1 & 100%+" }] }
  sender = open_with(sent)
  sender.click("Copy link")
  link = sender.copied() else ""
  expect link.starts_with("http") and not link.contains(" ")

  receiver = open_tab("/#{link.cut('#').1 else ""}", browser: "another")
  expect saved_plan(receiver) == sent and receiver.is_enabled("Undo")
  enter(receiver, "Width (cm)", "31")
  receiver.reload()
  expect receiver.value("Width (cm)") == "31"
}

test "a link that's cut short or out of range changes nothing" {
  whole = json.encode(simple)
  tab = open_with(simple)
  tab.visit("/#plan={each(Text(whole.first_bytes(90)), whole.replace("4500", "9000"))}")
  expect tab.is_visible("That link is damaged, so the plan hasn't changed.")
  expect saved_plan(tab) == simple
}
