const area = Area { half_width: 200, half_height: 100 }

test "reach is to the far corner, and a fingertip that just gets there counts" {
  // The far corner is 200 across, 300 along and 600 away, which makes 700.
  for up in [200, -200] {
    expect area.is_in_reach(Place { up, out: 600 }, 700)
    expect not area.is_in_reach(Place { up, out: 600 }, 699)
  }
}

test "from behind, reach is over the nearer edge, and a fingertip that just gets there counts" {
  // That edge is hypot(168, 224) away, which is 280. With 200 of glass and 200 across, that's 520.
  for up in [268, -268] {
    expect area.is_in_reach(Place { up, out: -224 }, 520)
    expect not area.is_in_reach(Place { up, out: -224 }, 519)
    expect area.is_in_reach(Place { up, out: 224 }, 519)
  }
}

test "the viewing angle is to the far corner, and the limit itself counts" {
  // The far corner is 200 across and 150 along, which makes 250.
  expect area.is_in_view(Place { up: 50, out: 250 }, slope_scale)
  expect not area.is_in_view(Place { up: 50, out: 249 }, slope_scale)
}

test "a screen can't be seen from behind" {
  expect not area.is_in_view(Place { up: 0, out: -900 }, slope_scale)
}

fn glares(from: Offset, to: Offset, out: Offset = 1500) -> Bool {
  area.mirrors(Place { up: 0, out: 500 }, Place { up: from, out }, Place { up: to, out })
}

test "a light glares if any of its reflection is on the touch area" {
  // The light is three times as far out as the eye, so it's reflected at a quarter of its height.
  expect glares(400, 900) and not glares(401, 900)
  expect glares(-900, -400) and not glares(-900, -401)
  expect glares(-900, 900)
  expect not glares(-900, 900, out: -1500)
}

test "the part of a light that's behind the glass never glares" {
  // The light passes through the plane of the glass at 200 up, and only rises from there.
  (behind, ahead) = (Place { up: -200, out: -100 }, Place { up: 600, out: 100 })
  eye = Place { up: 0, out: 500 }
  expect not area.mirrors(eye, behind, ahead) and not area.mirrors(eye, ahead, behind)

  // This one comes out through the middle of the touch area.
  expect area.mirrors(eye, Place { up: -600, out: -100 }, ahead)
}

test "a light that only touches the edge of the glass doesn't glare" {
  eye = Place { up: 300, out: 500 }
  expect not area.mirrors(eye, Place { up: 100, out: 0 }, Place { up: 100, out: 400 })
  expect area.mirrors(eye, Place { up: 99, out: 0 }, Place { up: 99, out: 400 })
}

test "there's no glare for an eye that isn't in front of the glass" {
  eye = Place { up: 0, out: each(0, -500) }
  expect not area.mirrors(eye, Place { up: -900, out: 1500 }, Place { up: 900, out: 1500 })
}
