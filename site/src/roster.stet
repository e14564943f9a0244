// Adds and renames travelers. The page says who is left out by name, so no two may share one.
import json
import unicode
import ./plan { Plan, Posture, Traveler, max_travelers }
import ./units { cm }

// Rough figures to start from, in centimeters. They aren't from any standard.
pub table Build   | title: Str        | posture: Posture | eye_height: Int | reach: Int | gap: Int {
  wheelchair_user | "Wheelchair user" | :seated          | 118             | 66         | 25
  short_adult     | "Short adult"     | :standing        | 140             | 63         | 15
  average_adult   | "Average adult"   | :standing        | 160             | 74         | 18
  tall_adult      | "Tall adult"      | :standing        | 178             | 84         | 20
  child           | "Child"           | :standing        | 122             | 56         | 12
}

// Names with the same key read the same. They differ only in case, in spacing, or in how an accent
// was typed.
fn reading_key(name: Str) -> Text { unicode.name_key(unicode.words(name).join(" ")) }

pub spec fn have_distinct_names(travelers: [Traveler]) -> Bool {
  every i, one in travelers {
    every j, other in travelers { i == j or reading_key(one.name) != reading_key(other.name) }
  }
}

pub fn add_traveler(edit plan: Plan, build: Build) {
  require plan.travelers.size < max_travelers

  claim if have_distinct_names(old plan.travelers) { have_distinct_names(plan.travelers) }

  // One is added, and nobody who was listed is dropped or changed.
  claim plan.travelers.size == old plan.travelers.size + 1
    and every i, it in old plan.travelers { plan.travelers[i] == it }

  traveler = Traveler {
    name: unused_name(build.title, plan.travelers),
    posture: build.posture,
    eye_height: build.eye_height * cm,
    reach: build.reach * cm,
    gap: build.gap * cm,
  }

  plan.travelers.push(traveler)
}

// A blank name is ignored.
pub fn rename_traveler(edit plan: Plan, index: Int, typed: Str) {
  claim if have_distinct_names(old plan.travelers) { have_distinct_names(plan.travelers) }

  // Nobody is dropped, and nothing changes but that one name.
  claim plan.travelers.size == old plan.travelers.size and every i, it in old plan.travelers {
    plan.travelers[i]
      == if i == index { Traveler { ..it, name: plan.travelers[i].name } } else { it }
  }

  if typed.is_blank() { return }
  var others = copy plan.travelers
  _ = others.remove(index)
  plan.travelers[index].name = unused_name(unicode.trim(typed), others)
}

// Reads a link's plan.
pub fn read_plan(text: Str) -> Plan? {
  claim if result is some(read) { have_distinct_names(read.travelers) }

  with_names_apart(try json.try_decode<Plan>(text))
}

// A link or a saved plan can be written by hand, so its names may be blank or shared.
pub fn with_names_apart(plan: Plan) -> Plan {
  Plan { ..plan, travelers: named_apart(plan.travelers) }
}

fn named_apart(travelers: [Traveler]) -> List<Traveler> {
  claim have_distinct_names(result)

  // Nobody is dropped, and nothing changes but names.
  claim result.size == travelers.size
    and every i, it in travelers { result[i] == Traveler { ..it, name: result[i].name } }

  var named = List<Traveler>()
  for traveler in travelers {
    wanted = if traveler.name.is_blank() { "Traveler" } else { unicode.trim(traveler.name) }
    named.push(Traveler { ..traveler, name: unused_name(wanted, named) })
  }

  named
}

fn unused_name(wanted: Str, others: [Traveler]) -> Text {
  claim every other in others { reading_key(other.name) != reading_key(result) }

  var name: Text = wanted, number = 1
  while others.any(other => reading_key(other.name) == reading_key(name)) {
    number += 1
    name = "{wanted} {number}"
  }

  name
}
