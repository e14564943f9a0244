// What the page knows, and the ways to change it.
import page
import storage
import extra/undo
import ./choice { answer_for, with_choice, working_choice }
import ./earlier { Earlier, add_earlier, remove_earlier }
import ./examples { Example }
import ./opening { Opened, read_opened }
import ./plan { Light, Plan }
import ./state/light_drag
import ./state/trial
import ./survey { Survey }
import ./units { Unit }
import ./verdict { passes }

var history = undo.History<Opened>.new()

// Every tab shows this one.
live shared = storage.slot(
  "plan",
  Opened(Example.check_in_hall.plan()),
  from_text: read_opened,
  on.outside_change: hear_other_tab(),
)

live saved_plan = @shared.value.plan()

// The plan that this tab had. It follows the shared one, until another tab opens one in its place.
live own = storage.slot<Opened?>("own_plan", none, area: :session, shows_notice: false)

// The plans that others were opened over, oldest first. Undo can't be left to keep them, since it
// only lasts until its tab is closed or reloaded.
live replaced = storage.slot("earlier_plans", List<Earlier>())

live uses_inches = storage.slot("uses_inches", false)

// It's this tab's alone, and outlasts a reload, since nobody may have looked at the tab yet.
live link_warning = storage.slot("is_link_damaged", false, area: :session, shows_notice: false)

pub live plan: Plan = match light_drag.distance {
  some(distance) => Plan { ..@saved_plan, light: Light { ..@saved_plan.light, distance } }
  none => @saved_plan
}

pub live is_saved_plan_unreadable = @shared.is_unreadable
pub live is_plan_swapped = @own.value is some(own) and @shared.value.replaces(own)
pub live is_link_damaged = @link_warning.value
pub live earlier_plans = @replaced.value
pub live unit = if @uses_inches.value { Unit.inches } else { Unit.centimeters }
pub live answer = answer_for(@plan)
pub live survey = Survey(@plan, @answer)

pub live has_passing_setting = passes(@plan, @answer)
pub live is_answer_chosen = working_choice(@plan) is not none

task start_following { follow_shared_plan() }

fn hear_other_tab() {
  // An Undo here mustn't erase what was done in another tab.
  @history.clear()
  follow_shared_plan()
}

fn follow_shared_plan() {
  if not @is_plan_swapped { accept_shared_plan() }
}

pub fn accept_shared_plan() { @own.set(@shared.value) }

pub fn bring_own_plan_back() {
  if copy @own.value is some(own) { open(own.plan()) }
}

pub fn set_unit(chosen: Unit) { @uses_inches.set(chosen == :inches) }

pub fn change(make_change: fn(edit Plan)) {
  var changed = copy @saved_plan
  make_change(edit changed)
  save(changed)
}

pub fn open(opened: Plan) {
  is_different = opened != @saved_plan
  if is_different { set_aside(copy @saved_plan) }
  opening_id = if is_different { page.uuid() } else { copy @shared.value.opening_id }
  take_step(Opened(opened, opening_id))
  accept_shared_plan()
  dismiss_link_warning()
  trial.end()
}

pub fn warn_of_damaged_link() { @link_warning.set(true) }
pub fn dismiss_link_warning() { @link_warning.set(false) }

// An example that hasn't been changed is already in a menu.
fn set_aside(earlier: Plan) {
  if Example.all.any(example => example.plan() == earlier) { return }
  now = Clock.now()
  @replaced.change(all => add_earlier(edit all, earlier, now))
}

pub fn forget(earlier: Plan) { @replaced.change(all => remove_earlier(edit all, earlier)) }

fn save(changed: Plan) { take_step(Opened(changed, @shared.value.opening_id)) }

fn take_step(next: Opened) {
  if next != @shared.value { @history.record(@shared.value) }
  share(next)
}

// What's done in this tab never brings it the notice, even if that's to undo the opening of a plan.
fn share(next: Opened) {
  was_swapped = copy @is_plan_swapped
  @shared.set(next)
  if was_swapped { follow_shared_plan() } else { accept_shared_plan() }
}

pub live can_undo = @history.can_undo()
pub live can_redo = @history.can_redo()

pub fn undo_change() {
  var restored = copy @shared.value
  if @history.undo(edit restored) { share(restored) }
}

pub fn redo_change() {
  var restored = copy @shared.value
  if @history.redo(edit restored) { share(restored) }
}

pub fn clear_choice() { save(with_choice(@saved_plan, none)) }
