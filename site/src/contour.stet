// Traces a region of the map by marching squares. Where a side of a cell leaves the region, halving
// finds the place, so the outline is much finer than the grid.
import ./plan { Height, Setting, Tilt }

// Both lists are in rising order.
pub data Grid { heights: List<Height>, tilts: List<Tilt> }

// Row by row, from the lowest.
pub fn Grid.nodes(self) -> List<Setting> {
  @heights.flat_map(height => @tilts.map(tilt => Setting { height, tilt }))
}

// Two settings that are a hair apart, on either side of the outline.
pub data Crossing { inside: Setting, outside: Setting }

// A piece of the outline, which has the region on its left.
pub data Segment { from: Crossing, to: Crossing }

// The patches are polygons that fill the region between them.
pub data Region { patches: List<List<Setting>> = [], outline: List<Segment> = [] }

data Corner { setting: Setting, is_inside: Bool }

// `at_nodes` has the answer of `is_inside` for each of the grid's nodes.
pub fn trace_region(grid: Grid, at_nodes: [Bool], is_inside: fn(Setting) -> Bool) -> Region {
  var region = Region {}
  for row in 0..grid.heights.size - 1 {
    var follows_full_cell = false
    for column in 0..grid.tilts.size - 1 {
      corners = cell_corners(grid, at_nodes, row, column)
      inside = corners.count(corner => corner.is_inside)
      if inside == 4 and follows_full_cell {
        edit patch = region.patches[region.patches.size - 1]
        (patch[1], patch[2]) = (corners[1].setting, corners[2].setting)
      } else if inside > 0 {
        region.add_cell(corners, is_inside)
      }

      follows_full_cell = inside == 4
    }
  }

  region
}

// Counterclockwise from the bottom left.
fn cell_corners(grid: Grid, at_nodes: [Bool], row: Int, column: Int) -> List<Corner> {
  [(row, column), (row, column + 1), (row + 1, column + 1), (row + 1, column)].map(((y, x)) => {
    setting = Setting { height: grid.heights[y], tilt: grid.tilts[x] }
    Corner { setting, is_inside: at_nodes[y * grid.tilts.size + x] }
  })
}

fn Region.add_cell(edit self, corners: [Corner], is_inside: fn(Setting) -> Bool) {
  // Starting inside means that each way out comes before the way back in.
  start = corners.find_where(corner => corner.is_inside) else return
  var patch = List<Setting>(), way_out: Crossing? = none
  for side in start..start + 4 {
    (from, to) = (corners[side % 4], corners[(side + 1) % 4])
    if from.is_inside { patch.push(from.setting) }
    if from.is_inside == to.is_inside { continue }

    (inner, outer) = if from.is_inside { (from, to) } else { (to, from) }
    crossing = find_crossing(inner.setting, outer.setting, is_inside)
    patch.push(crossing.inside)
    match way_out.take() {
      some(earlier) => @outline.push(Segment { from: earlier, to: crossing })
      none => way_out = crossing
    }
  }

  @patches.push(patch)
}

fn find_crossing(inside: Setting, outside: Setting, is_inside: fn(Setting) -> Bool) -> Crossing {
  var crossing = Crossing { inside, outside }
  for _ in 0..6 {
    middle = halfway(crossing.inside, crossing.outside)
    if is_inside(middle) { crossing.inside = middle } else { crossing.outside = middle }
  }

  crossing
}

pub fn halfway(a: Setting, b: Setting) -> Setting {
  Setting { height: (a.height + b.height) / 2, tilt: (a.tilt + b.tilt) / 2 }
}
