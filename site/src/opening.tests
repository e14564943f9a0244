test "a saved plan reads back with its id, and is the plan that a link would give" (
  opened: Opened,
) {
  (saved, bare) = (json.encode(opened), json.encode(opened.plan.value))
  linked = read_plan(bare) else panic("a link reads back")
  expect json.try_decode<Opened>(saved) == opened
  expect read_opened(saved) == Opened { ..opened, plan: Flat(linked) }

  // The page used to save the bare plan, and a tab that's still open from then reads only that.
  expect read_opened(bare) == Opened { plan: Flat(linked) } and read_plan(saved) == linked
}
