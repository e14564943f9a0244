fn number_in(words: Str) -> F64 {
  words.cut(' ').0.to_float() else panic("a figure is a number")
}

test "a way's two figures always read as a change, in the right direction" {
  unit = each(Unit.centimeters, Unit.inches)
  step = each(Part.all).step(unit)
  for count in -3..=30 {
    becomes = count * step
    for was in becomes - 4..=becomes + 4 {
      (from, to) =
        (number_in(describe_old_figure(was, becomes, unit)), number_in(unit.show(becomes)))
      expect (from < to) == (was < becomes) and (from > to) == (was > becomes)
      expect from.is_near(F64(was) / F64(unit.size), 0.005)
    }
  }
}
