// The team's own choice of setting, and when it's the answer.
import ./plan { Plan, Setting }
import ./suggestion { suggest }
import ./verdict { passes }

pub fn with_choice(plan: Plan, choice: Setting?) -> Plan { Plan { ..plan, choice } }

// The installer is never sent to a hole that isn't there, or to one that leaves someone out.
pub fn can_choose(plan: Plan, setting: Setting) -> Bool {
  plan.mount.offers(setting) and passes(plan, setting)
}

// It's none if there's no choice, or if the plan has changed so that it doesn't work.
pub fn working_choice(plan: Plan) -> Setting? {
  choice = try plan.choice
  if can_choose(plan, choice) { choice } else { none }
}

// The setting that the page gives.
pub fn answer_for(plan: Plan) -> Setting { working_choice(plan) else suggest(plan) }
