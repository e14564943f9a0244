// Reads the measurements that people type.
import ./plan { max_stops }
import ./units { Limits, Unit }

pub data Misread { advice: Text }

const list_advice = "Write numbers such as 10, 12.5, 20 or a run such as 10 to 40 by 5."
const comma_advice = "Put a space after each comma, and use a point for decimals."

pub fn read_amount(text: Str, unit: Unit, limits: Limits) -> Int {
  claim if succeeds { limits.has(result) }

  number = text.replace(unit.symbol, " ").trim().to_float() else fail out_of_range(unit, limits)
  to_amount(number, unit, limits)
}

fn to_amount(number: F64, unit: Unit, limits: Limits) -> Int {
  amount = (number * F64(unit.size)).round().to_int()
  if amount is some(whole) and limits.has(whole) { return whole }
  fail out_of_range(unit, limits)
}

fn out_of_range(unit: Unit, limits: Limits) -> Misread {
  (low, high) = (unit.show_rounded_up(limits.low), unit.show_rounded_down(limits.high))
  Misread { advice: "Enter a number from {low} to {high}." }
}

// Reads a mount's holes or tilt stops, such as "85, 90 to 120 by 10", and puts them in order.
// `before` has the ones that the field was showing, and `chosen` is the team's choice of hole.
pub fn read_stops(
  text: Str,
  unit: Unit,
  limits: Limits,
  before: [Int] = [],
  chosen: Int? = none,
) -> List<Int> {
  // A list that seems to have the choice really has it, however the numbers were rounded.
  claim if succeeds { has_no_look_alike(result, chosen, unit) }

  if has_comma_between_digits(text) { fail Misread { advice: comma_advice } }
  words = split_words(text.lower_ascii().replace(unit.symbol, " "))
  var stops = List<Int>(), at = 0
  while at < words.size {
    invariant has_no_look_alike(stops, chosen, unit)

    (numbers, words_used) = match words[at..] {
      [from, "to", to, "by", step, ..] => (run(number(from), number(to), number(step)), 5)
      else => (List.filled(1, number(words[at])), 1)
    }

    for amount in numbers.flat_map(it => stops_meant(it, unit, limits, before)) {
      invariant has_no_look_alike(stops, chosen, unit)

      stop = chosen_if_alike(amount, chosen, unit)
      if not stops.has(stop) { stops.push(stop) }
    }

    if stops.size > max_stops { fail too_many() }
    at += words_used
  }

  if stops.is_empty() { fail Misread { advice: "List at least one." } }
  stops.sorted()
}

spec fn has_no_look_alike(stops: [Int], chosen: Int?, unit: Unit) -> Bool {
  if chosen is some(height) {
    every stop in stops { stop == height or unit.number(stop) != unit.number(height) }
  }
}

// Inches are shown rounded, so a number that was left alone stands for the stop that it showed.
fn stops_meant(typed: F64, unit: Unit, limits: Limits, before: [Int]) -> List<Int> {
  kept = before.filter(stop => unit.number(stop).to_float() == typed)
  if kept.is_empty() { [to_amount(typed, unit, limits)] } else { kept }
}

// Only in inches can two different heights read the same.
fn chosen_if_alike(amount: Int, chosen: Int?, unit: Unit) -> Int {
  if chosen is some(height) and unit.number(height) == unit.number(amount) {
    height
  } else {
    amount
  }
}

// "7,5" may be one number or two, and a wrong guess would invent stops that the mount lacks.
fn has_comma_between_digits(text: Str) -> Bool {
  for at in 1..text.size - 1 {
    if text[at] == ',' and text[at - 1].is_digit() and text[at + 1].is_digit() { return true }
  }

  false
}

fn split_words(text: Str) -> List<Text> {
  var words = List<Text>()
  for word in text.words() {
    parts = word.split(',').list().filter(part => not part.is_empty())

    // A slip such as "7,,5" or "7.,5" may be one number or two as well.
    if parts.size == 2 { fail Misread { advice: list_advice } }
    for part in parts { words.push(part) }
  }

  words
}

fn number(word: Str) -> F64 { word.to_float() else fail Misread { advice: list_advice } }

fn run(from: F64, to: F64, step: F64) -> List<F64> {
  if step <= 0.0 or to < from { fail Misread { advice: list_advice } }

  // The nudge keeps the end of a run such as "0 to 0.3 by 0.1", whose quotient falls just short
  // of 3.
  steps = ((to - from) / step + 1e-9).floor().to_int(0, max_stops) else fail too_many()
  List.filled_by(steps + 1, i => from + step * F64(i))
}

fn too_many() -> Misread { Misread { advice: "List no more than {max_stops}." } }

// A long list is written as a run, if that would be read back exactly.
pub fn write_stops(stops: [Int], unit: Unit, limits: Limits) -> Text {
  if stops.size > 5 {
    (first, last, step) = (stops[0], stops[stops.size - 1], stops[1] - stops[0])
    short = "{unit.number(first)} to {unit.number(last)} by {unit.number(step)}"
    if (read_stops(short, unit, limits) catch _ { [] }) == stops { return short }
  }

  stops.map(stop => unit.number(stop)).join(", ")
}
