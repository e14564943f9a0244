import ./fixtures { at, encloses, likely_plan, simple, wide_plan }
import ./plan { Plan, Setting }

test "the drawing agrees with the verdict, except within rounding of a limit" (seed: u64) {
  plan = each(likely_plan(seed), wide_plan(seed))
  for setting in plan.mount.settings() {
    kiosk = Kiosk(plan, setting)
    for traveler in plan.travelers {
      if is_clear_cut(examine(kiosk, traveler, :reach).spare) {
        expect arc_covers_screen(kiosk, traveler) == meets(kiosk, traveler, :reach)
      }

      if not is_clear_cut(examine(kiosk, traveler, :glare).spare) { continue }
      is_dazzled = encloses(reflected_light(kiosk, plan.light), kiosk.eye(traveler))
      expect is_dazzled == not meets(kiosk, traveler, :glare)
      if glare_ray(kiosk, plan.light, traveler) is some(ray) {
        expect ray[0].x.is_near(F64(plan.light.distance), F64(plan.light.width) / 2.0)
        expect ray[0].y.is_near(F64(plan.light.height), 0.01)

        // It leaves the glass at the angle that it came in at.
        up = kiosk.pose.up(ray[1])
        expect up.abs() <= F64(kiosk.area.half_height)
        expect bounce(kiosk.pose, ray[0], up).is_near(-bounce(kiosk.pose, ray[2], up), 1e-6)
      }
    }
  }
}

fn is_clear_cut(spare: Int?) -> Bool { spare is not some(-5..=5) }

fn arc_covers_screen(kiosk: Kiosk, traveler: Traveler) -> Bool {
  from = kiosk.shoulder(traveler)
  radius = arc_radius(kiosk, traveler)
  [kiosk.top(), kiosk.bottom()].all(edge => (edge.x - from.x).hypot(edge.y - from.y) <= radius)
}

test "a light behind the screen casts nothing on it" {
  behind = Light { ..simple.light, distance: -100 * cm }
  kiosk = Kiosk(Plan { ..simple, light: behind }, at(120, 0))
  expect incoming_light(kiosk, behind).is_empty() and reflected_light(kiosk, behind).is_empty()
}

test "any plan that the page accepts can be drawn" (plan: Plan, setting: Setting) {
  kiosk = Kiosk(plan, setting)
  var points = incoming_light(kiosk, plan.light) + reflected_light(kiosk, plan.light)
  for traveler in plan.travelers {
    points += arm(kiosk, traveler) + arc_points(kiosk, traveler)
    points += glare_ray(kiosk, plan.light, traveler) else []
  }

  expect points.all(point => point.x.is_finite() and point.y.is_finite())
}
