// Steps that the page tests share.
import json
import test_tabs { BrowserTab, open_blank_tab, open_tab }
import ./plan { Plan }

pub fn open_with(plan: Plan) -> BrowserTab {
  tab = open_blank_tab()
  tab.store(:local, "plan", json.encode(plan))
  tab.visit("/")
  tab
}

pub fn saved_plan(tab: BrowserTab) -> Plan {
  json.try_decode<Plan>(tab.stored(:local, "plan") else "") else panic("no plan is saved")
}

pub fn enter(tab: BrowserTab, field: Str, text: Str) {
  tab.type(field, text)
  tab.press("enter")
}

// The address that Copy link gives for a plan, in someone else's browser.
pub fn link_to(plan: Plan) -> Text {
  sender = open_tab("/#plan={json.encode(plan)}", browser: "sender")
  sender.click("Copy link")
  link = sender.copied() else panic("a link was copied")
  sender.close()
  "/#{link.cut('#').1 else panic("a link has a plan")}"
}
