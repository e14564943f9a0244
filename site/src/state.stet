// The plan that's on the page, its unit and its answer. Each of the page's other jobs keeps what it
// knows in a file of state/.
import storage
import ./choice { answer_for, with_choice, working_choice }
import ./plan { Light, Plan }
import ./state/earlier_plans
import ./state/light_drag
import ./state/notices
import ./state/saved
import ./state/trial
import ./survey { Survey }
import ./units { Unit }
import ./verdict { passes }

// It's the saved plan, with the light wherever it's being dragged to.
pub live plan: Plan = match light_drag.distance {
  some(distance) => Plan { ..saved.plan, light: Light { ..saved.plan.light, distance } }
  none => saved.plan
}

// Opens a plan from a link, an example or Earlier plans, in place of this one.
pub fn open(other: Plan) {
  if other != saved.plan { earlier_plans.set_aside(copy saved.plan) }
  saved.write_opened(other)
  notices.adopt_saved_plan()
  notices.dismiss_link_warning()
  trial.end()
}

live uses_inches = storage.slot("uses_inches", false)

pub live unit = if @uses_inches.value { Unit.inches } else { Unit.centimeters }

pub fn set_unit(wanted: Unit) { @uses_inches.set(wanted == :inches) }

pub live answer = answer_for(@plan)
pub live survey = Survey(@plan, @answer)
pub live has_passing_setting = passes(@plan, @answer)
pub live is_answer_chosen = working_choice(@plan) is not none

pub fn clear_choice() { saved.write_edited(with_choice(saved.plan, none)) }
