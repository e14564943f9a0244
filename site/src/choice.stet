// The team's own choice of setting, and when it's the answer.
import ./plan { Plan, Setting }
import ./suggestion { suggest }
import ./verdict { passes }

pub fn with_choice(plan: Plan, choice: Setting?) -> Plan { Plan { ..plan, choice } }

// The installer is never sent to a hole that isn't there, or to one that leaves someone out.
pub fn can_choose(plan: Plan, setting: Setting) -> Bool {
  plan.mount.offers(setting) and passes(plan, setting)
}

// The setting that the page gives: the choice while it works, and otherwise the page's own pick.
pub fn answer_for(plan: Plan) -> Setting {
  if plan.choice is some(choice) and can_choose(plan, choice) { choice } else { suggest(plan) }
}
