import ./fixtures { at, encloses, likely_plan, simple, wide_plan }
import ./kiosk { nearest }
import ./plan { Plan, Setting }

test "the drawing agrees with the verdict, except within rounding of a limit" (seed: u64) {
  plan = each(likely_plan(seed), wide_plan(seed))
  for setting in plan.mount.settings() {
    kiosk = Kiosk(plan, setting)
    for traveler in plan.travelers {
      if is_clear_cut(examine(kiosk, traveler, :reach).spare) {
        expect arc_covers_screen(kiosk, traveler) == meets(kiosk, traveler, :reach)
      }

      if not is_clear_cut(examine(kiosk, traveler, :glare).spare) { continue }
      is_dazzled = encloses(reflected_light(kiosk, plan.light), kiosk.eye(traveler))
      expect is_dazzled == not meets(kiosk, traveler, :glare)
      if glare_ray(kiosk, plan.light, traveler) is some(ray) {
        expect ray[0].x.is_near(F64(plan.light.distance), F64(plan.light.width) / 2.0)
        expect ray[0].y.is_near(F64(plan.light.height), 0.01)

        // It leaves the glass at the angle that it came in at.
        up = kiosk.pose.up(ray[1])
        expect up.abs() <= F64(kiosk.area.half_height)
        expect bounce(kiosk.pose, ray[0], up).is_near(-bounce(kiosk.pose, ray[2], up), 1e-6)
      }
    }
  }
}

fn is_clear_cut(spare: Int?) -> Bool { spare is not some(-5..=5) }

fn arc_covers_screen(kiosk: Kiosk, traveler: Traveler) -> Bool {
  Arc { center, radius } = Arc(kiosk, traveler)
  [kiosk.top(), kiosk.bottom()].all(edge => (edge.x - center.x).hypot(edge.y - center.y) <= radius)
}

// Mirrors the light in the glass, and draws a ray from each end of that image through each edge.
fn edge_rays(kiosk: Kiosk, light: Light) -> List<F64> {
  pose = kiosk.pose
  (back, front) = pose.lit_ends(light)
  [back, front].flat_map(lamp => {
    out = pose.out(lamp)
    image = Point { x: lamp.x - 2.0 * out * pose.cosine, y: lamp.y - 2.0 * out * pose.sine }
    [kiosk.top(), kiosk.bottom()].map(edge => heading(pose, image, edge))
  })
}

fn heading(pose: Pose, from: Point, to: Point) -> F64 {
  (pose.up(to) - pose.up(from)).atan2(pose.out(to) - pose.out(from))
}

test "the reflection's outline runs along its outermost rays, and stays between them" (seed: u64) {
  // Only a screen that's partly above the light has the rays in another order.
  low_light = Plan { ..wide_plan(seed), light: Light { ..simple.light, height: 200 * cm } }
  plan = each(likely_plan(seed), wide_plan(seed), low_light)
  for setting in plan.mount.settings() {
    kiosk = Kiosk(plan, setting)
    [top, upper, between, lower, bottom] = reflected_light(kiosk, plan.light) else continue
    rays = edge_rays(kiosk, plan.light).sorted_by(it => nearest(it * 1e9))
    expect heading(kiosk.pose, top, upper).is_near(rays[3], 1e-6)
    expect heading(kiosk.pose, bottom, lower).is_near(rays[0], 1e-6)
    expect rays[0] < heading(kiosk.pose, top.toward(bottom, 0.5), between) < rays[3]
  }
}

test "a light behind the screen casts nothing on it" {
  behind = Light { ..simple.light, distance: -100 * cm }
  kiosk = Kiosk(Plan { ..simple, light: behind }, at(120, 0))
  expect incoming_light(kiosk, behind).is_empty() and reflected_light(kiosk, behind).is_empty()
}

test "any plan that the page accepts can be drawn" (plan: Plan, setting: Setting) {
  kiosk = Kiosk(plan, setting)
  var points = incoming_light(kiosk, plan.light) + reflected_light(kiosk, plan.light)
  for traveler in plan.travelers {
    points += arm(kiosk, traveler) + arc_points(kiosk, traveler)
    points += glare_ray(kiosk, plan.light, traveler) else []
  }

  expect points.all(point => point.x.is_finite() and point.y.is_finite())
}

// Whether a line passes behind the touch area, between its top and bottom edges.
fn is_behind_glass(kiosk: Kiosk, from: Point, to: Point) -> Bool {
  List.filled_by(101, i => from.toward(to, F64(i) / 100.0)).any(point => {
    kiosk.pose.out(point) < -0.01 and kiosk.pose.up(point).abs() < F64(kiosk.area.half_height)
  })
}

test "an arm is never drawn behind the glass, and gets to the far edge just when it reaches" (
  seed: u64,
) {
  plan = each(likely_plan(seed), wide_plan(seed))
  for setting in plan.mount.settings() {
    kiosk = Kiosk(plan, setting)
    for traveler in plan.travelers {
      [shoulder, elbow, fingertip] = arm(kiosk, traveler) else panic("an arm has three points")
      expect not is_behind_glass(kiosk, shoulder, elbow)
      expect not is_behind_glass(kiosk, elbow, fingertip)
      if not is_clear_cut(examine(kiosk, traveler, :reach).spare) { continue }
      (top, bottom) = (kiosk.top(), kiosk.bottom())
      far = if shoulder.distance_to(top) > shoulder.distance_to(bottom) { top } else { bottom }

      // Within rounding of the middle, either edge may be the far one.
      if kiosk.shoulder_place(traveler).up == 0 { continue }
      expect (fingertip.distance_to(far) < 0.01) == meets(kiosk, traveler, :reach)
    }
  }
}
