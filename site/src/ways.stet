// What would suit everyone, when none of the mount's settings does.
import ./pair { Pair, find_pair }
import ./plan { Plan }
import ./remedy { Part, Remedy, find_remedy }
import ./units { Unit }

// It keeps the plan and the unit that it was found for, since it holds for no others.
pub data Ways { plan: Plan, unit: Unit, remedies: Map<Part, Remedy>, pair: Pair? }

pub fn find_ways(plan: Plan, unit: Unit) -> Ways {
  var remedies = Map<Part, Remedy>()
  for part in Part.all {
    if find_remedy(plan, part, unit) is some(remedy) { remedies[part] = remedy }
  }

  Ways { plan, unit, remedies, pair: find_pair(plan) }
}
