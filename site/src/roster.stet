// Adds and renames travelers. The page says who is left out by name, so no two may share one.
import ./plan { Plan, Posture, Traveler, max_travelers }
import ./units { cm }

// Rough figures to start from, in centimeters. They aren't from any standard.
pub table Build   | title: Str        | posture: Posture | eye_height: Int | reach: Int | gap: Int {
  wheelchair_user | "Wheelchair user" | :seated          | 118             | 66         | 25
  short_adult     | "Short adult"     | :standing        | 140             | 63         | 15
  average_adult   | "Average adult"   | :standing        | 160             | 74         | 18
  tall_adult      | "Tall adult"      | :standing        | 178             | 84         | 20
  child           | "Child"           | :standing        | 122             | 56         | 12
}

pub fn add_traveler(edit plan: Plan, build: Build) {
  require plan.travelers.size < max_travelers

  traveler = Traveler {
    name: unused_name(build.title, plan.travelers),
    posture: build.posture,
    eye_height: build.eye_height * cm,
    reach: build.reach * cm,
    gap: build.gap * cm,
  }

  plan.travelers.push(traveler)
}

// A blank name is ignored.
pub fn rename_traveler(edit plan: Plan, index: Int, typed: Str) {
  if typed.is_blank() { return }
  var others = copy plan.travelers
  _ = others.remove(index)
  plan.travelers[index].name = unused_name(typed.trim(), others)
}

fn unused_name(wanted: Str, others: [Traveler]) -> Text {
  claim every other in others { other.name != result }

  var name: Text = wanted, number = 1
  while others.any(other => other.name == name) {
    number += 1
    name = "{wanted} {number}"
  }

  name
}
