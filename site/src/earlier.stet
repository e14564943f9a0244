// The plans that others were opened over, oldest first.
import format { Flat }
import json { Json }
import ./plan { Plan }

// It's saved as the plan's own fields and a time, so a bare plan reads as one that has no time.
pub data Earlier { plan: Flat<Plan>, set_aside_at: Moment? = none }
pub Earlier is Json

// A plan that's already there keeps its place, and the time that it has or lacks.
pub fn add_earlier(edit all: List<Earlier>, plan: Plan, now: Moment) {
  spec is_listed = any it in old all { it.plan.value == plan }
  claim if is_listed { all == old all }
  claim if not is_listed {
    all == old all + [Earlier { plan: Flat(plan), set_aside_at: now }]
  }

  if not all.any(it => it.plan.value == plan) {
    all.push(Earlier { plan: Flat(plan), set_aside_at: now })
  }
}

// It goes by the plan and not its place, which another tab may have changed.
pub fn remove_earlier(edit all: List<Earlier>, plan: Plan) {
  claim all == (old all).filter(it => it.plan.value != plan)

  all.retain(it => it.plan.value != plan)
}
