import format { Flat }
import ./roster { read_plan }

test "a saved plan reads back with its id, and is the plan that a link would give" (
  opened: Opened,
) {
  (saved, bare) = (json.encode(opened), json.encode(opened.plan()))
  linked = read_plan(bare) else panic("a link reads back")
  expect json.try_decode<Opened>(saved) == opened
  expect read_opened(saved) == Opened(linked, opened.opening_id)

  // The page used to save the bare plan, and a tab that's still open from then reads only that.
  expect read_opened(bare) == Opened(linked) and read_plan(saved) == linked
}

// This is how Opened was declared before its fields were written out.
data FlatOpened { plan: Flat<Plan>, opening_id: Text = "" }
FlatOpened is Json

test "a plan is saved as the very text that it was before" (before: FlatOpened) {
  expect json.encode(Opened(before.plan.value, before.opening_id)) == json.encode(before)
}
