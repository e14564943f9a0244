// The plan that's saved, which every tab shares, and this tab's steps of Undo.
//
// A new plan comes in by `write_edited` or `write_opened`. Both go on to `write_with_undo`, and
// that to `write`, which is all that Undo and Redo need.
import page
import storage
import extra/undo
import ../examples { Example }
import ../opening { Opened, read_opened }
import ../plan { Plan }
import ./notices

live slot = storage.slot(
  "plan",
  Opened(Example.check_in_hall.plan()),
  from_text: read_opened,
  on.outside_change: hear_other_tab(),
)

pub live opened = @slot.value
pub live plan = @opened.plan()
pub live is_unreadable = @slot.is_unreadable

// It's short for `write_edited`, where just a part of the plan changes.
pub fn change(make_change: fn(edit Plan)) {
  var edited = copy @plan
  make_change(edit edited)
  write_edited(edited)
}

// An edit keeps the id, so other tabs follow it with no notice.
pub fn write_edited(edited: Plan) { write_with_undo(Opened(edited, @opened.opening_id)) }

// A different plan gets a new id, so other tabs say that it isn't the one they had.
pub fn write_opened(other: Plan) {
  opening_id = if other == @plan { copy @opened.opening_id } else { page.uuid() }
  write_with_undo(Opened(other, opening_id))
}

fn write_with_undo(next: Opened) {
  if next != @opened { @history.record(@opened) }
  write(next)
}

// What's done in this tab never brings it the notice, even if that's to undo the opening of a plan.
// One that it already had stays, until its own plan is back.
fn write(next: Opened) {
  had_notice = copy notices.is_plan_swapped
  @slot.set(next)
  if had_notice { notices.adopt_unless_swapped() } else { notices.adopt_saved_plan() }
}

var history = undo.History<Opened>.new()

pub live can_undo = @history.can_undo()
pub live can_redo = @history.can_redo()

pub fn undo_change() {
  var restored = copy @opened
  if @history.undo(edit restored) { write(restored) }
}

pub fn redo_change() {
  var restored = copy @opened
  if @history.redo(edit restored) { write(restored) }
}

fn hear_other_tab() {
  // An Undo here mustn't erase what was done in another tab.
  @history.clear()
  notices.adopt_unless_swapped()
}
