// What the page knows, and the ways to change it.
import storage
import ./examples { Example }
import ./kiosk { Kiosk }
import ./plan { Plan, Setting }
import ./suggestion { suggest }
import ./survey { Survey }
import ./units { Unit }

live saved_plan = storage.slot("plan", Example.check_in_hall.plan())
live uses_inches = storage.slot("uses_inches", false)

var trial: Setting? = none

pub live plan: Plan = @saved_plan.value
pub live unit = if @uses_inches.value { Unit.inches } else { Unit.centimeters }
pub live suggested = suggest(@plan)
pub live survey = Survey(@plan, @suggested)

// The setting in the side view. A trial lapses if a change to the mount leaves it off the map.
pub live shown = if @trial is some(trial) and @survey.bounds.has(trial) {
  trial
} else {
  @suggested
}

pub live kiosk = Kiosk(@plan, @shown)

pub fn set_unit(chosen: Unit) { @uses_inches.set(chosen == :inches) }

pub fn change(make_change: fn(edit Plan)) {
  var changed = copy @plan
  make_change(edit changed)
  @saved_plan.set(changed)
}

pub fn open(opened: Plan) {
  @saved_plan.set(opened)
  end_trial()
}

// Picking the suggestion goes back to following it.
pub fn try_setting(setting: Setting) {
  @trial = if setting == @suggested { none } else { setting }
}

pub fn end_trial() { @trial = none }
