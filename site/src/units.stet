// Lengths and angles are whole numbers, so that the rules can compare them exactly. A length counts
// tenths of a millimeter, and an angle counts hundredths of a degree. This file reads and writes
// them.

pub const cm = 100
pub const inch = 254
pub const degree = 100

pub table Unit | size: Int | symbol: Str | suffix: Str {
  centimeters  | cm        | "cm"        | " cm"
  inches       | inch      | "in"        | " in"
  degrees      | degree    | "°"         | "°"
}

// The least and the most that a measurement may be.
pub data Limits { low: Int, high: Int }

pub fn Limits.has(self, amount: Int) -> Bool { @low <= amount <= @high }
pub fn Limits.span(self) -> F64 { F64(@high - @low) }

pub fn Unit.half(self) -> Int { @size / 2 }

// The bare number, to two places at most.
pub fn Unit.number(self, amount: Int) -> Text {
  without_zeros((F64(amount) / F64(@size)).to_fixed(2))
}

// The number that someone reads there. It isn't compared as text, since "-0" reads like "0".
pub fn Unit.reading(self, amount: Int) -> F64 {
  @number(amount).to_float() else panic("a number reads back")
}

// Only in inches can two different amounts read the same.
pub fn Unit.reads_same(self, one: Int, other: Int) -> Bool { @reading(one) == @reading(other) }

pub fn Unit.show(self, amount: Int) -> Text { "{@number(amount)}{@suffix}" }

// Three places tell any two lengths apart, even in inches.
pub fn Unit.show_finely(self, amount: Int) -> Text {
  "{(F64(amount) / F64(@size)).to_fixed(3)}{@suffix}"
}

// Room to spare is rounded down and a shortfall up, so that neither flatters a setting.
pub fn Unit.show_rounded_down(self, amount: Int) -> Text {
  @show_tenths((amount * 10).floor_div(@size))
}

pub fn Unit.show_rounded_up(self, amount: Int) -> Text {
  @show_tenths((amount * 10).ceil_div(@size))
}

fn Unit.show_tenths(self, tenths: Int) -> Text { "{(F64(tenths) / 10.0).to_fixed(1)}{@suffix}" }

fn without_zeros(number: Str) -> Text {
  number.strip_suffix(".00") else number.strip_suffix("0") else number
}

expect Unit.centimeters.show(100 * cm) == "100 cm"
expect Unit.centimeters.show(inch) == "2.54 cm"
expect Unit.inches.show(100 * cm) == "39.37 in"
expect Unit.degrees.show(-750) == "-7.5°"
expect Unit.degrees.show(0) == "0°"
expect Unit.centimeters.show_rounded_down(199) == "1.9 cm"
expect Unit.centimeters.show_rounded_up(1) == "0.1 cm"
expect Unit.inches.show_rounded_up(2 * inch) == "2.0 in"
expect Unit.inches.reads_same(11000, 11001) and not Unit.inches.reads_same(11000, 11003)
expect Unit.inches.reads_same(-1, 0) and not Unit.centimeters.reads_same(-1, 0)
