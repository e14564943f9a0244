// Tells a plan that's been edited from one that's been opened in its place.
import format { Flat }
import json { Json }
import ./plan { Plan }
import ./roster { have_distinct_names, read_plan }

// Opening a different plan draws a new id, and edits keep it. It's saved among the plan's own
// fields, so that no tab can see one without the other, and a bare plan reads as one with no id.
pub data Opened { plan: Flat<Plan>, opening_id: Text = "" }
pub Opened is Json

pub fn read_opened(text: Str) -> Opened? {
  claim if result is some(read) { have_distinct_names(read.plan.value.travelers) }

  written = try json.try_decode<Opened>(text)
  Opened { ..written, plan: Flat(try read_plan(text)) }
}

// Whether this is neither that plan, nor what edits have made of it.
pub fn Opened.replaces(self, other: Opened) -> Bool {
  @opening_id != other.opening_id and @plan.value != other.plan.value
}
