// The team's own choice of setting, and when it's the answer.
import ./findings { examine }
import ./kiosk { Kiosk }
import ./plan { Plan, Setting, Traveler }
import ./suggestion { suggest }
import ./verdict { Need, can_use, left_out, passes }

pub fn with_choice(plan: Plan, choice: Setting?) -> Plan {
  // The choice changes, and no measurement does.
  claim result.choice == choice and Plan { ..result, choice: plan.choice } == plan

  Plan { ..plan, choice }
}

pub proof fn choosing_changes_no_margin(
  plan: Plan,
  choice: Setting?,
  setting: Setting,
  traveler: Traveler,
  need: Need,
) {
  claim examine(Kiosk(with_choice(plan, choice), setting), traveler, need)
    == examine(Kiosk(plan, setting), traveler, need)
  claim left_out(with_choice(plan, choice), setting) == left_out(plan, setting)
}

// The installer is never sent to a hole that isn't there, or to one that leaves someone out.
pub fn can_choose(plan: Plan, setting: Setting) -> Bool {
  claim result == works(plan, setting)

  plan.mount.offers(setting) and passes(plan, setting)
}

spec fn works(plan: Plan, setting: Setting) -> Bool {
  plan.mount.holes.has(setting.height)
    and plan.mount.stops.has(setting.tilt)
    and every it in plan.travelers { can_use(Kiosk(plan, setting), it) }
}

// It's none if there's no choice, or if the plan has changed so that it doesn't work.
pub fn working_choice(plan: Plan) -> Setting? {
  claim if plan.choice is some(choice) and works(plan, choice) {
    result == choice
  } else {
    result is none
  }

  choice = try plan.choice
  if can_choose(plan, choice) { choice } else { none }
}

// The setting that the page gives.
pub fn answer_for(plan: Plan) -> Setting {
  claim if plan.choice is some(choice) and works(plan, choice) {
    result == choice
  } else {
    result == suggest(plan)
  }

  // Whatever was chosen, the mount has this setting, and none of its others leaves out fewer
  // people.
  claim plan.mount.holes.has(result.height) and plan.mount.stops.has(result.tilt)
  claim every other in plan.mount.settings() {
    left_out(plan, result).size <= left_out(plan, other).size
  }

  working_choice(plan) else suggest(plan)
}
