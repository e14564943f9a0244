// Tells a plan that's been edited from one that's been opened in its place.
import json { Json }
import ./plan {
  Drop, Light, Mount, Plan, Screen, Setting, Shelf, Traveler, ViewLimit, max_travelers,
}
import ./roster { have_distinct_names, with_names_apart }

// A plan and an id. Opening a different plan draws a new id, and edits keep it. It's saved among
// the plan's own fields, so that no tab can see one without the other, and a bare plan reads as one
// with no id.
//
// The fields are written out, since a `Flat<Plan>` can't be proved to read back. If Plan gains one,
// `saved_plan_reads_back` fails until it's here too.
pub type Opened {
  screen: Screen,
  shelf: Shelf,
  mount: Mount,
  light: Light,
  view_limit: ViewLimit,
  shoulder_drop: Drop,
  travelers: List<Traveler>,
  choice: Setting? = none,
  pub readonly opening_id: Text = "",
} where 1 <= travelers.size <= max_travelers

pub Opened is Json

pub fn Opened.new(take plan: Plan, take opening_id: Text = "") -> Opened {
  Plan { screen, shelf, mount, light, view_limit, shoulder_drop, travelers, choice } = take plan
  Opened { screen, shelf, mount, light, view_limit, shoulder_drop, travelers, choice, opening_id }
}

pub fn Opened.plan(self) -> Plan {
  Opened { screen, shelf, mount, light, view_limit, shoulder_drop, travelers, choice, .. } = self
  Plan { screen, shelf, mount, light, view_limit, shoulder_drop, travelers, choice }
}

// Whether this is neither that plan, nor what edits have made of it.
pub fn Opened.replaces(self, other: Opened) -> Bool {
  @opening_id != other.opening_id and @plan() != other.plan()
}

pub fn read_opened(text: Str) -> Opened? {
  claim if result is some(read) { have_distinct_names(read.plan().travelers) }

  written = try json.try_decode<Opened>(text)
  Opened(with_names_apart(written.plan()), written.opening_id)
}

// The browser's storage holds a plan as this text.
pub proof fn saved_plan_reads_back(plan: Plan, opening_id: Text) {
  claim json.try_decode<Opened>(json.encode(Opened(plan, opening_id))) is some(read)
    and read.plan() == plan
    and read.opening_id == opening_id

  // The page's own reader then only tidies the names.
  claim read_opened(json.encode(Opened(plan, opening_id)))
    == Opened(with_names_apart(plan), opening_id)
}
