// Puts the findings into sentences.
import ./findings { End, Finding, examine }
import ./kiosk { Kiosk }
import ./plan { Plan, Setting, Traveler }
import ./remedy { Part, figures_to_try }
import ./units { Unit }
import ./verdict { Need, left_out }

pub fn describe_setting(setting: Setting, unit: Unit) -> Text {
  "{unit.show(setting.height)} high, tilted {Unit.degrees.show(setting.tilt)}"
}

pub fn describe_plan(plan: Plan, unit: Unit) -> Text {
  size = "{unit.number(plan.screen.width)} × {unit.show(plan.screen.height)}"
  "{size}, {plan.travelers.size.with_noun("traveler", "travelers")}"
}

pub fn list_names(travelers: [Traveler]) -> Text {
  claim every traveler in travelers { result.contains(traveler.name) }

  join_with_and(travelers.map(it => it.name))
}

// Says why a choice isn't the answer.
pub fn describe_unused_choice(plan: Plan, choice: Setting, unit: Unit) -> Text {
  reason = if plan.mount.offers(choice) {
    "leaves out {list_names(left_out(plan, choice))}"
  } else {
    "isn't on this mount"
  }

  "Your choice, {describe_setting(choice, unit)}, {reason}."
}

pub fn describe_shading(without: [Traveler]) -> Text {
  if without.is_empty() { "everyone" } else { "everyone but {list_names(without)}" }
}

fn join_with_and(words: [Text]) -> Text {
  if words.size < 2 { return words.join("") }
  "{words[..words.size - 1].join(", ")} and {words[words.size - 1]}"
}

expect join_with_and(["Al"]) == "Al"
expect join_with_and(["Al", "Bo", "Cy"]) == "Al, Bo and Cy"

// A few words, such as "2.5 cm short".
pub fn describe_finding(finding: Finding, unit: Unit) -> Text {
  spare = finding.spare else return if finding.need == :room { "Fits" } else { "None" }
  measure = if finding.need is :sight | :glare { Unit.degrees } else { unit }
  amount = if spare < 0 {
    measure.show_rounded_up(-spare)
  } else {
    measure.show_rounded_down(spare)
  }

  "{amount} {outcome(finding.need, finding.is_met(), finding.end)}"
}

// The margin that has the least to spare, and whose it is.
pub fn describe_tightest(plan: Plan, setting: Setting, unit: Unit) -> Text {
  kiosk = Kiosk(plan, setting)
  all = plan.travelers.flat_map(it => Need.all.map(need => (it.name, examine(kiosk, it, need))))
  (name, finding) =
    all.min_by(it => (it.1.spare is none, it.1.spare else 0)) else panic("a plan has a traveler")
  "{describe_finding(finding, unit)} ({name}, {finding.need.label.lower_ascii()})"
}

table outcome(need: Need, is_met: Bool, end: End) -> Str {
  :reach or :sight | true  | _       => "to spare"
  _                | true  | _       => "clear"
  :reach           | false | _       => "short"
  :sight           | false | _       => "over"
  :glare           | false | _       => "into the glare"
  :shelf           | false | _       => "too low"
  :room            | false | :bottom => "below the floor"
  :room            | false | :top    => "above the light"
}

// What goes wrong when a need isn't met.
pub fn describe_trouble(name: Str, need: Need, end: End) -> Text {
  match need {
    :reach => "{name} can't reach the {end.name} corners"
    :sight => "{name} sees the {end.name} corners at too steep an angle"
    :glare => "{name} sees the light reflected in the screen"
    :shelf => "The shelf is in {name}'s way"
    :room => "The screen is {outcome(need, false, end)}"
  }
}

// A sentence for each need that isn't met. The room is the same for all, so it comes once, and
// first.
pub fn list_troubles(kiosk: Kiosk, travelers: [Traveler], unit: Unit) -> List<Text> {
  var sentences = List<Text>()
  for i, traveler in travelers {
    for need in Need.all {
      finding = examine(kiosk, traveler, need)
      if finding.is_met() { continue }
      miss = describe_finding(finding, unit)
      if need != :room {
        sentences.push("{describe_trouble(traveler.name, need, finding.end)}: {miss}.")
      } else if i == 0 {
        sentences.insert(0, "The screen is {miss}.")
      }
    }
  }

  sentences
}

pub table name_of_figure(part: Part) -> Str {
  :shelf      => "depth"
  :touch_area => "height"
  :light      => "distance"
}

// The figure that a way changes from.
pub fn describe_old_figure(was: Int, becomes: Int, unit: Unit) -> Text {
  if unit.reads_same(was, becomes) { unit.show_finely(was) } else { unit.show(was) }
}

// Gives the range that was tried, for a part where no figure works.
pub fn describe_tried(plan: Plan, part: Part, unit: Unit) -> Text {
  noun = name_of_figure(part)
  match figures_to_try(plan, part, unit).map(it => unit.show(it)) {
    [] if part == :shelf => "There's no shelf to make shallower."
    [] => "There's no smaller {noun} to try."
    [only] => "A {noun} of {only} doesn't help, and there's no other to try."
    [low, .., high] if part == :light => "No {noun} from {low} to {high} helps."
    [low, .., high] => "No {noun} from {high} down to {low} helps."
  }
}
