const area = Area { half_width: 200, half_height: 100 }

test "reach is to the far corner, and a fingertip that just gets there counts" {
  // The far corner is 200 across, 300 along and 600 away, which makes 700.
  for up in [200, -200] {
    expect area.is_in_reach(Place { up, out: 600 }, 700)
    expect not area.is_in_reach(Place { up, out: 600 }, 699)
  }
}

test "the viewing angle is to the far corner, and the limit itself counts" {
  // The far corner is 200 across and 150 along, which makes 250.
  expect area.is_in_view(Place { up: 50, out: 250 }, slope_scale)
  expect not area.is_in_view(Place { up: 50, out: 249 }, slope_scale)
}

test "a screen can't be seen from behind" {
  expect not area.is_in_view(Place { up: 0, out: -900 }, slope_scale)
}

fn glares(from: Offset, to: Offset, out: Offset = 1500) -> Bool {
  area.mirrors(Place { up: 0, out: 500 }, Place { up: from, out }, Place { up: to, out })
}

test "a light glares if any of its reflection is on the touch area" {
  // The light is three times as far out as the eye, so it's reflected at a quarter of its height.
  expect glares(400, 900) and not glares(401, 900)
  expect glares(-900, -400) and not glares(-900, -401)
  expect glares(-900, 900)
  expect not glares(-900, 900, out: -1500)
}
