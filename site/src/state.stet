// What the page knows, and the ways to change it.
import storage
import ./examples { Example }
import ./kiosk { Kiosk }
import ./plan { Plan }
import ./suggestion { suggest }
import ./survey { Survey }
import ./units { Unit }

live saved_plan = storage.slot("plan", Example.check_in_hall.plan())
live uses_inches = storage.slot("uses_inches", false)

pub live plan: Plan = @saved_plan.value
pub live unit = if @uses_inches.value { Unit.inches } else { Unit.centimeters }
pub live suggested = suggest(@plan)
pub live survey = Survey(@plan, @suggested)
pub live shown = @suggested
pub live kiosk = Kiosk(@plan, @shown)

pub fn set_unit(chosen: Unit) { @uses_inches.set(chosen == :inches) }

pub fn change(make_change: fn(edit Plan)) {
  var changed = copy @plan
  make_change(edit changed)
  open(changed)
}

pub fn open(opened: Plan) { @saved_plan.set(opened) }
