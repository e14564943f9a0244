// What the map of height against tilt shows.
import ./contour { Grid, Region, trace_region }
import ./edges { Edge, find_edges }
import ./kiosk { Kiosk }
import ./plan { Height, Plan, Setting, Tilt, Traveler, hole_limits, tilt_limits }
import ./sliver { find_sliver }
import ./units { Limits, cm, degree }
import ./verdict { Need, left_out, meets, passes }

const cells_across = 56

// The heights and tilts that are on the map.
pub data Bounds { heights: Limits, tilts: Limits }

// It takes in the usual settings for a kiosk, and all of the mount's with a margin.
pub fn Bounds.of(plan: Plan) -> Bounds {
  var heights = Limits { low: 85 * cm, high: 135 * cm }
  var tilts = Limits { low: 0, high: 50 * degree }
  for hole in plan.mount.holes { widen(edit heights, hole, 5 * cm, hole_limits) }
  for stop in plan.mount.stops { widen(edit tilts, stop, 5 * degree, tilt_limits) }
  Bounds { heights, tilts }
}

pub fn Bounds.has(self, setting: Setting) -> Bool {
  @heights.has(setting.height) and @tilts.has(setting.tilt)
}

fn widen(edit range: Limits, value: Int, margin: Int, widest: Limits) {
  range.low = max(min(range.low, value - margin), widest.low)
  range.high = min(max(range.high, value + margin), widest.high)
}

// The settings at which someone's need isn't met.
pub data Zone { key need: Need, region: Region }

// `shaded` suits everyone except those in `without`. That's empty unless nothing on the map suits
// them all, and then it has those whom the closest setting leaves out.
pub data Survey {
  bounds: Bounds,
  zones: List<Zone>,
  without: List<Traveler>,
  shaded: Region = Region {},
  edges: List<Edge> = [],
}

pub fn Survey.new(plan: Plan, answer: Setting) -> Survey {
  bounds = Bounds.of(plan)
  grid = grid_through_passing(plan, grid_for(plan, bounds))
  nodes = grid.nodes()
  unmet = nodes.map(setting => unmet_needs(Kiosk(plan, setting), plan.travelers))
  zones = Need.all.map(need => find_zone(plan, grid, unmet.map(it => it.has(need)), need))
  var at_nodes = unmet.map(it => it.is_empty())
  without = if at_nodes.has(true) { List<Traveler>() } else { left_out(plan, answer) }
  if without.size == plan.travelers.size { return Survey { bounds, zones, without } }

  rest = Plan { ..plan, travelers: plan.travelers.filter(it => not without.has(it)) }
  if not without.is_empty() { at_nodes = nodes.map(setting => passes(rest, setting)) }
  shaded = trace_region(grid, at_nodes, setting => passes(rest, setting))
  edges = find_edges(rest, shaded.outline, bounds)
  Survey { bounds, zones, without, shaded, edges }
}

// Whether the map's own border is one of the shading's edges.
pub fn Survey.is_cut_off(self) -> Bool {
  @shaded.patches.any(patch => patch.any(setting => @bounds.has_on_border(setting)))
}

fn Bounds.has_on_border(self, setting: Setting) -> Bool {
  not (@heights.low < setting.height < @heights.high and @tilts.low < setting.tilt < @tilts.high)
}

fn unmet_needs(kiosk: Kiosk, travelers: [Traveler]) -> List<Need> {
  Need.all.filter(need => is_unmet(kiosk, travelers, need))
}

fn is_unmet(kiosk: Kiosk, travelers: [Traveler], need: Need) -> Bool {
  travelers.any(traveler => not meets(kiosk, traveler, need))
}

fn find_zone(plan: Plan, grid: Grid, at_nodes: [Bool], need: Need) -> Zone {
  region = trace_region(grid, at_nodes, it => is_unmet(Kiosk(plan, it), plan.travelers, need))
  Zone { need, region }
}

// The mount's own settings are nodes, so that even a sliver of shading can't miss one that passes.
fn grid_for(plan: Plan, bounds: Bounds) -> Grid {
  Grid {
    heights: grid_lines(bounds.heights, plan.mount.holes.map(it => Int(it))).map(it => Height(it)),
    tilts: grid_lines(bounds.tilts, plan.mount.stops.map(it => Int(it))).map(it => Tilt(it)),
  }
}

// If only a sliver between the nodes passes, the grid gets a node inside it.
fn grid_through_passing(plan: Plan, take grid: Grid) -> Grid {
  if grid.nodes().any(node => passes(plan, node)) { return grid }
  found = find_sliver(plan, grid) else return grid
  if not grid.heights.has(found.height) { grid.heights.push(found.height) }
  if not grid.tilts.has(found.tilt) { grid.tilts.push(found.tilt) }
  Grid { heights: grid.heights.sorted(), tilts: grid.tilts.sorted() }
}

fn grid_lines(range: Limits, stops: [Int]) -> List<Int> {
  even =
    List.filled_by(cells_across + 1, i => range.low + (range.high - range.low) * i / cells_across)
  (even + stops.filter(stop => not even.has(stop))).sorted()
}
