import random
import ./chart { chart_point, plot_size }
import ./edges { Cause, Facing }
import ./examples { Example }
import ./findings { examine }
import ./fixtures { encloses, likely_plan, sam, simple, tia, wide_plan }
import ./kiosk { Point }
import ./plan { max_travelers }
import ./ray_tracer { trace_margin }
import ./suggestion { suggest }

fn surveyed(plan: Plan) -> Survey { Survey(plan, suggest(plan)) }

fn point(setting: Setting) -> Point { Point { x: F64(setting.tilt), y: F64(setting.height) } }

fn covers(region: Region, setting: Setting) -> Bool {
  region.patches.any(it => is_on_side(it, setting) or encloses(it.map(point), point(setting)))
}

// A setting at the end of its limits is on the map's border, and so on the side of a patch.
fn is_on_side(patch: [Setting], setting: Setting) -> Bool {
  for i, from in patch {
    to = patch[(i + 1) % patch.size]
    (x1, y1) = (from.tilt - setting.tilt, from.height - setting.height)
    (x2, y2) = (to.tilt - setting.tilt, to.height - setting.height)
    if x1 * y2 == x2 * y1 and x1 * x2 + y1 * y2 <= 0 { return true }
  }

  false
}

test "the hall's shading has four edges, each with its own cause" {
  survey = surveyed(Example.check_in_hall.plan())
  expect survey.without.is_empty() and not survey.is_cut_off()
  expect survey.edges.map(it => it.cause) == [
    Cause { name: "Maya", need: :reach, end: :top },
    Cause { name: "Maya", need: :glare, end: :top },
    Cause { name: "Jonas", need: :reach, end: :bottom },
    Cause { name: "Jonas", need: :sight, end: :bottom },
  ]
  expect survey.edges.map(it => it.facing()) == [Facing.top, :upper_right, :bottom, :left]
}

test "if nothing suits everyone, the shading is for those whom the closest setting suits" {
  short = Traveler { ..sam, reach: 30 * cm }
  survey = surveyed(Plan { ..simple, travelers: [short, tia] })
  expect survey.without == [short] and survey.is_cut_off()
  expect not survey.edges.is_empty() and survey.edges.all(it => it.cause.name == "Tia")
  expect surveyed(Plan { ..simple, travelers: [short] }).shaded == Region {}
}

test "the shading and the zones agree with the verdict, and each edge is where its cause begins" {
  set_time_limit(120s)
  plan = likely_plan(u64(each(0..25)))
  survey = surveyed(plan)
  for setting in plan.mount.settings() {
    if survey.without.is_empty() {
      expect covers(survey.shaded, setting) == passes(plan, setting)
    }

    for zone in survey.zones {
      is_met = plan.travelers.all(it => meets(Kiosk(plan, setting), it, zone.need))
      expect covers(zone.region, setting) == not is_met
    }
  }

  for edge in survey.edges {
    traveler = plan.travelers.first_where(it => it.name == edge.cause.name) else panic("unknown")

    // One end of each stroke was found by halving. The other may cut across a corner.
    for (from, to) in edge.strokes {
      spares = [from, to].map(it => examine(Kiosk(plan, it), traveler, edge.cause.need).spare)
      expect spares.any(spare => spare is some(0..=10))
    }
  }
}

fn compare_with_tracer(plan: Plan) {
  survey = surveyed(plan)
  shaded_for = plan.travelers.filter(it => not survey.without.has(it))
  if not survey.without.is_empty() { expect survey.without == left_out(plan, suggest(plan)) }
  for setting in plan.mount.settings() {
    for zone in survey.zones {
      margins = plan.travelers.map(it => trace_margin(plan, setting, it, zone.need))
      if margins.any(it => it.is_surely_missed()) { expect covers(zone.region, setting) }
      if margins.all(it => it.is_surely_met()) { expect not covers(zone.region, setting) }
    }

    if shaded_for.is_empty() { continue }
    margins = shaded_for.flat_map(it => Need.all.map(need => trace_margin(plan, setting, it, need)))
    if margins.any(it => it.is_surely_missed()) { expect not covers(survey.shaded, setting) }
    if margins.all(it => it.is_surely_met()) { expect covers(survey.shaded, setting) }
  }

  // Wherever the shading ends, the edge that's drawn there names something that goes wrong past it.
  for segment in survey.shaded.outline {
    (inside, outside) = (segment.from.inside, segment.from.outside)
    drawn = survey.edges.filter(edge => edge.strokes.any(stroke => stroke.0 == inside))
    expect drawn.any(edge => begins_between(plan, edge.cause, inside, outside))
  }
}

fn begins_between(plan: Plan, cause: Cause, inside: Setting, outside: Setting) -> Bool {
  plan.travelers.any(it => {
    it.name == cause.name
      and not trace_margin(plan, inside, it, cause.need).is_surely_missed()
      and not trace_margin(plan, outside, it, cause.need).is_surely_met()
  })
}

test "the map agrees with the ray tracer, for a crowd and at the limits" {
  set_time_limit(120s)
  seed = u64(each(0..40))
  compare_with_tracer(likely_plan(seed, most_travelers: max_travelers))
  compare_with_tracer(wide_plan(seed))
}

// How many of an edge's strokes can't be got to from its number, by hops of a tenth of the map.
fn count_strays(edge: Edge, bounds: Bounds) -> Int {
  var strays = edge.strokes.map(it => chart_point(bounds, it.0))
  var reached = List.filled(1, chart_point(bounds, edge.middle()))
  while reached.pop() is some(from) {
    reached += strays.filter(it => it.distance_to(from) <= plot_size / 10.0)
    strays.retain(it => it.distance_to(from) > plot_size / 10.0)
  }

  strays.size
}

test "every part of the outline leads to the number that explains it" {
  set_time_limit(120s)
  survey = surveyed(likely_plan(u64(each(0..100))))
  expect survey.edges.sum(it => it.strokes.size) == 2 * survey.shaded.outline.size
  for edge in survey.edges { expect count_strays(edge, survey.bounds) == 0 }
}

// Cuts the viewing limit and everyone's reach, until a setting that passes has just `room` to
// spare.
fn tightened(take plan: Plan, setting: Setting, room: Int) -> Plan {
  kiosk = Kiosk(plan, setting)
  angles = plan.travelers.filter_map(it => examine(kiosk, it, :sight).spare)
  plan.view_limit -= (angles.min() else panic("a plan has a traveler")) - room
  for edit traveler in plan.travelers {
    traveler.reach -= (examine(kiosk, traveler, :reach).spare else panic("it has a margin")) - room
  }

  plan
}

test "if a setting on the map suits everyone, however narrowly, the shading is for everyone" {
  set_time_limit(120s)
  seed = u64(each(0..60))
  plan = likely_plan(seed, most_travelers: 5)
  var dice = random.new(seed)
  drawn = List.filled_by(200, _ => Setting {
    height: 85 * cm + dice.below(50 * cm),
    tilt: dice.below(50 * degree),
  })

  known = drawn.first_where(it => passes(plan, it)) else return
  tight = tightened(plan, known, 2)
  expect passes(tight, known)
  survey = surveyed(tight)
  expect survey.without.is_empty() and not survey.shaded.patches.is_empty()
}

test "any plan that the page accepts has its mount on the map" (plan: Plan) {
  bounds = Bounds.of(plan)
  expect plan.mount.settings().all(setting => bounds.has(setting))
  grid = grid_for(plan, bounds)
  expect plan.mount.holes.all(hole => grid.heights.has(hole))
  expect plan.mount.stops.all(stop => grid.tilts.has(stop))
}
