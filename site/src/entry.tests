import ./plan { Mount, hole_limits, tilt_limits }

fn tilts(text: Str) -> List<Int> { read_stops(text, :degrees, tilt_limits) }

test "an amount is read in the chosen unit, with or without its symbol" {
  expect read_amount(" 112.5 ", :centimeters, hole_limits) == 11250
  expect read_amount("44 in", :inches, hole_limits) == 11176
}

test "an amount that can't be used is refused" {
  text = each("", "tall", "29.99", "220.01", "1e99", "NaN", "44 in", "1cm00")
  expect read_amount(text, :centimeters, hole_limits) fails Misread {
    advice: "Enter a number from 30.0 cm to 220.0 cm.",
  }
}

test "stops are sorted, and repeats are dropped" {
  expect tilts("30°, -5, 7.5 30,") == [-500, 750, 3000]
}

test "a comma between two digits is refused, wherever it is in the list" {
  text = each("0,15,30", "7,5", "0, 7,5, 15", "0 to 30 by 7,5", "tall 0,1")
  expect tilts(text) fails Misread {
    advice: "Put a space after each comma, and use a point for decimals.",
  }
}

test "a run never goes past its end, and doesn't drift" {
  expect tilts("0 to 25 by 10, 45") == [0, 1000, 2000, 4500]
  expect tilts("0 To 0.3 by 0.1") == [0, 10, 20, 30]
  expect read_stops("40 to 45 by 0.125", :inches, hole_limits).last() == 45 * 254
}

test "stops that can't be used are refused" {
  text = each(
    "",
    ",",
    "7,5",
    "7,,5",
    "0, 91",
    "0 to 30",
    "0 to 30 by 0",
    "30 to 0 by 5",
    "0 to 1 by 1e-300",
  )
  expect tilts(text) fails Misread { .. }
}

test "sixty stops are the most" {
  expect tilts("1 to 60 by 1").size == 60
  expect tilts("0, 1 to 60 by 1") fails Misread { advice: "List no more than 60." }
}

test "only an even list is written as a run" {
  expect write_stops(tilts("0 to 50 by 10"), :degrees, tilt_limits) == "0 to 50 by 10"
  expect write_stops(tilts("0 10 20 35 40 50"), :degrees, tilt_limits) == "0, 10, 20, 35, 40, 50"
}

test "holes read back as they were written, in either unit" (mount: Mount) {
  unit = each(Unit.centimeters, Unit.inches)
  written = write_stops(mount.holes, unit, hole_limits)
  read = read_stops(written, unit, hole_limits, before: mount.holes)
  expect read.all(it => mount.holes.any(hole => hole == it)) and mount.holes.all(it => read.has(it))
}

type Tenths = Int where 0 <= it <= 900

test "however a list is punctuated, it's read as it was meant or refused" (
  first: Tenths,
  rest: List<Tenths>,
) {
  meant = ([first] + rest[..min(rest.size, 8)]).map(it => it * 10)
  (point, between) = (each(".", ","), each(", ", " ", ",", "°,", " ,"))
  typed = meant.map(it => Unit.degrees.number(it).replace(".", point)).join(between)
  read = tilts(typed) catch _ {
    expect point == "," or between == ","
    return
  }

  expect read.all(it => meant.has(it)) and meant.all(it => read.has(it))
}

test "only a hole that reads like the choice becomes it, and it's listed once" {
  holes =
    read_stops("43.3, 43.308, 43.31, 43.32", :inches, hole_limits, before: [11002], chosen: 11000)
  expect holes == [10998, 11000, 11003]
  expect read_stops("110.01", :centimeters, hole_limits, chosen: 11000) == [11001]
}
