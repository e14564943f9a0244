import ./edges { Cause, Facing }
import ./examples { Example }
import ./findings { examine }
import ./fixtures { encloses, likely_plan, sam, simple, tia }
import ./kiosk { Point }
import ./suggestion { suggest }

fn surveyed(plan: Plan) -> Survey { Survey(plan, suggest(plan)) }

fn point(setting: Setting) -> Point { Point { x: F64(setting.tilt), y: F64(setting.height) } }

fn covers(region: Region, setting: Setting) -> Bool {
  region.patches.any(it => it.has(setting) or encloses(it.map(point), point(setting)))
}

test "the hall's shading has four edges, each with its own cause" {
  survey = surveyed(Example.check_in_hall.plan())
  expect survey.without.is_empty() and not survey.is_cut_off()
  expect survey.edges.map(it => it.cause) == [
    Cause { name: "Maya", need: :reach, end: :top },
    Cause { name: "Maya", need: :glare, end: :top },
    Cause { name: "Jonas", need: :reach, end: :bottom },
    Cause { name: "Jonas", need: :sight, end: :bottom },
  ]
  expect survey.edges.map(it => it.facing()) == [Facing.top, :upper_right, :bottom, :left]
}

test "if nothing suits everyone, the shading is for those whom the closest setting suits" {
  short = Traveler { ..sam, reach: 30 * cm }
  survey = surveyed(Plan { ..simple, travelers: [short, tia] })
  expect survey.without == [short] and survey.is_cut_off()
  expect not survey.edges.is_empty() and survey.edges.all(it => it.cause.name == "Tia")
  expect surveyed(Plan { ..simple, travelers: [short] }).shaded == Region {}
}

test "the shading and the zones agree with the verdict, and each edge is where its cause begins" {
  set_time_limit(120s)
  plan = likely_plan(u64(each(0..25)))
  survey = surveyed(plan)
  for setting in plan.mount.settings() {
    if survey.without.is_empty() {
      expect covers(survey.shaded, setting) == passes(plan, setting)
    }

    for zone in survey.zones {
      is_met = plan.travelers.all(it => meets(Kiosk(plan, setting), it, zone.need))
      expect covers(zone.region, setting) == not is_met
    }
  }

  for edge in survey.edges {
    traveler = plan.travelers.first_where(it => it.name == edge.cause.name) else panic("unknown")

    // One end of each stroke was found by halving. The other may cut across a corner.
    for (from, to) in edge.strokes {
      spares = [from, to].map(it => examine(Kiosk(plan, it), traveler, edge.cause.need).spare)
      expect spares.any(spare => spare is some(0..=10))
    }
  }
}

test "any plan that the page accepts has its mount on the map" (plan: Plan) {
  bounds = Bounds.of(plan)
  expect plan.mount.settings().all(setting => bounds.has(setting))
}
