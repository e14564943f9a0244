// Reads the measurements that people type.
import ./plan { max_stops }
import ./units { Limits, Unit }

pub data Misread { advice: Text }

const list_advice = "Write numbers such as 10, 12.5, 20 or a run such as 10 to 40 by 5."
const comma_advice = "Put a space after each comma, and use a point for decimals."

pub fn read_amount(text: Str, unit: Unit, limits: Limits) -> Int {
  claim if succeeds { limits.has(result) }

  number = text.replace(unit.symbol, " ").trim().to_float() else fail out_of_range(unit, limits)
  to_amount(number, unit, limits)
}

fn to_amount(number: F64, unit: Unit, limits: Limits) -> Int {
  amount = (number * F64(unit.size)).round().to_int()
  if amount is some(whole) and limits.has(whole) { return whole }
  fail out_of_range(unit, limits)
}

fn out_of_range(unit: Unit, limits: Limits) -> Misread {
  (low, high) = (unit.show_rounded_up(limits.low), unit.show_rounded_down(limits.high))
  Misread { advice: "Enter a number from {low} to {high}." }
}

// Reads a mount's holes or tilt stops, such as "85, 90 to 120 by 10", and puts them in order.
// `before` has the ones that the field was showing, and `chosen` is the team's choice of hole.
pub fn read_stops(
  text: Str,
  unit: Unit,
  limits: Limits,
  before: [Int] = [],
  chosen: Int? = none,
) -> List<Int> {
  // A list that seems to have the choice really has it, however the numbers were rounded.
  claim if succeeds { has_no_look_alike(result, chosen, unit) }

  words = split_list(text.lower_ascii().replace(unit.symbol, " "))
  var stops = List<Int>(), at = 0
  while at < words.size {
    invariant has_no_look_alike(stops, chosen, unit)

    (numbers, words_used) = match words[at..] {
      [from, "to", to, "by", step, ..] => (run(number(from), number(to), number(step)), 5)
      else => (List.filled(1, number(words[at])), 1)
    }

    for typed in numbers {
      invariant has_no_look_alike(stops, chosen, unit)

      for stop in stops_meant(typed, unit, limits, before, chosen) {
        invariant has_no_look_alike(stops, chosen, unit)

        if not stops.has(stop) { stops.push(stop) }
      }
    }

    if stops.size > max_stops { fail too_many() }
    at += words_used
  }

  if stops.is_empty() { fail Misread { advice: "List at least one." } }
  stops.sorted()
}

spec fn has_no_look_alike(stops: [Int], chosen: Int?, unit: Unit) -> Bool {
  if chosen is some(height) {
    every stop in stops { stop == height or unit.number(stop) != unit.number(height) }
  }
}

// Inches are shown rounded, so what's typed may stand for a height that the plan already has. A
// number that was left as the field showed it stands for the stops that it showed. One that reads
// like the choice stands for the choice, however it was come by.
fn stops_meant(typed: F64, unit: Unit, limits: Limits, before: [Int], chosen: Int?) -> List<Int> {
  claim if succeeds { has_no_look_alike(result, chosen, unit) }

  var stops = before.filter(stop => unit.reading(stop) == typed)
  if stops.is_empty() { stops.push(to_amount(typed, unit, limits)) }
  height = chosen else return stops
  stops.map(stop => if unit.reads_same(stop, height) { height } else { stop })
}

// Splits a list at its spaces and commas. It refuses a comma that could be a decimal point, since a
// wrong guess would invent stops that the mount lacks.
fn split_list(text: Str) -> List<Text> {
  // Between digits, as in "0,7,5", there's no telling which commas are points.
  if has_comma_between_digits(text) { fail Misread { advice: comma_advice } }

  var words = List<Text>()
  for clump in text.words() {
    parts = clump.split(',').list().filter(part => not part.is_empty())

    // Two parts with no space, as in "7,,5" or "7.,5", may be one number with a slip at its point.
    // A number has no more than two parts, so three, as in "-10,-5,-2", can only be a list.
    if parts.size == 2 { fail Misread { advice: list_advice } }
    for part in parts { words.push(part) }
  }

  words
}

fn has_comma_between_digits(text: Str) -> Bool {
  for at in 1..text.size - 1 {
    if text[at] == ',' and text[at - 1].is_digit() and text[at + 1].is_digit() { return true }
  }

  false
}

fn number(word: Str) -> F64 { word.to_float() else fail Misread { advice: list_advice } }

fn run(from: F64, to: F64, step: F64) -> List<F64> {
  if step <= 0.0 or to < from { fail Misread { advice: list_advice } }

  // The nudge keeps the end of a run such as "0 to 0.3 by 0.1", whose quotient falls just short
  // of 3.
  steps = ((to - from) / step + 1e-9).floor().to_int(0, max_stops) else fail too_many()
  List.filled_by(steps + 1, i => from + step * F64(i))
}

fn too_many() -> Misread { Misread { advice: "List no more than {max_stops}." } }

// A long list is written as a run, if that would be read back exactly.
pub fn write_stops(stops: [Int], unit: Unit, limits: Limits) -> Text {
  if stops.size > 5 {
    (first, last, step) = (stops[0], stops[stops.size - 1], stops[1] - stops[0])
    short = "{unit.number(first)} to {unit.number(last)} by {unit.number(step)}"
    if (read_stops(short, unit, limits) catch _ { [] }) == stops { return short }
  }

  stops.map(stop => unit.number(stop)).join(", ")
}
