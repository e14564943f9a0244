import math { pi }

const grid = Grid {
  heights: List.filled_by(41, i => 8000 + i * 100),
  tilts: List.filled_by(31, i => i * 100),
}

fn traced(is_inside: fn(Setting) -> Bool) -> Region {
  trace_region(grid, grid.nodes().map(is_inside), is_inside)
}

fn from_center(setting: Setting) -> F64 {
  F64(setting.height - 10000).hypot(F64(setting.tilt - 1500))
}

// The shoelace formula adds these up to twice the area that's on their left.
fn swept(from: Setting, to: Setting) -> Int { from.tilt * to.height - to.tilt * from.height }

fn filled_area(region: Region) -> F64 {
  var total = 0
  for patch in region.patches {
    for i, from in patch { total += swept(from, patch[(i + 1) % patch.size]) }
  }

  F64(total) / 2.0
}

test "the patches and the outline of a ring both have its area" {
  ring = traced(it => 500.0 <= from_center(it) <= 1200.0)
  area = pi * (1200.0 * 1200.0 - 500.0 * 500.0)
  outlined = F64(ring.outline.sum(it => swept(it.from.inside, it.to.inside))) / 2.0
  expect filled_area(ring).is_near(area, area / 200.0) and outlined.is_near(area, area / 200.0)
}

test "everything and nothing have no outline" {
  expect traced(_ => false) == Region {}
  whole = traced(_ => true)
  expect whole.outline.is_empty() and filled_area(whole) == 4000.0 * 3000.0
}

test "a line through opposite corners has an outline on both sides" {
  line = traced(it => it.height - 8000 == it.tilt and 100 <= it.tilt <= 200)
  expect line.outline.size == 8
}
