import ./fixtures { at, likely_plan, sam, simple, tia }
import ./plan { Screen, Shelf }
import ./units { cm }

fn unmet(plan: Plan, setting: Setting, traveler: Traveler) -> List<Need> {
  Need.all.filter(need => not meets(Kiosk(plan, setting), traveler, need))
}

test "a setting passes only if it suits everyone" {
  expect passes(simple, at(120, 20))

  // Tia sees the bottom corners at atan(hypot(20, 50) / 40), which is 53°.
  expect unmet(simple, at(120, 0), tia) == [:sight]
  expect left_out(simple, at(120, 0)) == [tia]
  expect not passes(simple, at(120, 0))

  // Sam's shoulder is hypot(20, 50, 40) from the top corners, which is 67 cm.
  expect unmet(simple, at(140, 0), sam) == [:reach]
  expect left_out(simple, at(140, 0)) == [sam]
}

test "glare alone fails a setting" {
  plan = Plan { ..simple, view_limit: 8000 }
  expect unmet(plan, at(120, 30), sam) == [:glare]
  expect not passes(plan, at(120, 30))
}

test "the screen may rest on the shelf, but not sink into it" {
  expect not unmet(simple, at(90, 0), sam).has(:shelf)
  expect unmet(simple, at(89, 0), sam).has(:shelf)
  bare = Plan { ..simple, shelf: Shelf { depth: 0, height: 80 * cm } }
  expect not unmet(bare, at(89, 0), sam).has(:shelf)
}

test "a shelf above the shoulder hides what's just behind it" {
  // Sam's arm rises 10 cm in the 20 cm to the lip, so it's at 120 cm when it gets to the screen.
  plan = Plan { ..simple, shelf: Shelf { depth: 20 * cm, height: 110 * cm } }
  expect unmet(plan, at(129, 0), sam).has(:shelf)
  expect not unmet(plan, at(130, 0), sam).has(:shelf)
  expect not unmet(plan, at(129, 0), tia).has(:shelf)
}

test "a tilt brings the bottom edge toward the lip, where the arm is lower" {
  // That edge is 121.34 cm high and 15 cm past the lip, where Sam's arm has risen to 117.5 cm.
  plan = Plan { ..simple, shelf: Shelf { depth: 20 * cm, height: 110 * cm } }
  expect Kiosk(plan, at(130, 30)).shelf_clearance(sam) == 384

  // Tilted the other way, it's 25 cm past, and the arm is at 122.5 cm.
  expect Kiosk(plan, at(130, -30)).shelf_clearance(sam) == -116
}

test "an arm that gets to the bottom edge of a flat screen can still miss its top" {
  // Sam's arm is at 115 cm by the bottom edge, and at 125 cm by the top.
  plan = Plan { ..simple, shelf: Shelf { depth: 20 * cm, height: 110 * cm } }
  expect Kiosk(plan, at(120, 90)).shelf_clearance(sam) == -5 * cm
  expect unmet(plan, at(124, 90), sam).has(:shelf)
  expect not unmet(plan, at(125, 90), sam).has(:shelf)
}

test "an arm that has to go almost straight up misses the screen by any distance" {
  plan = Plan { ..simple, shelf: Shelf { depth: 100 * cm, height: 150 * cm } }
  tucked_under = Traveler { ..sam, eye_height: 60 * cm, gap: 1 * cm }
  expect Kiosk(plan, at(160, 0)).shelf_clearance(tucked_under) == -11_000 * cm
}

test "people stand back from a screen that overhangs the shelf" {
  plan = Plan { ..simple, screen: Screen { width: 40 * cm, height: 100 * cm } }
  for degrees in [30, -30] {
    expect Kiosk(plan, at(140, degrees)).eye(sam).x.is_near(4500.0, 0.001)
  }
}

// The slow model works in the room's frame with floats, and tries points all over the glass.
data Extremes { farthest: F64 = 0.0, steepest: F64 = 0.0, nearest_to_light: F64 = 1e12 }

fn sample_glass(plan: Plan, setting: Setting, traveler: Traveler) -> Extremes {
  tilt = (F64(setting.tilt) / 100.0).to_radians()
  (normal_x, normal_y) = (tilt.cos(), tilt.sin())
  overhang = F64(plan.screen.height) / 2.0 * normal_y.abs()
  body_x = max(F64(plan.shelf.depth), overhang) + F64(traveler.gap)
  rise = F64(traveler.eye_height - plan.shoulder_drop - setting.height)
  is_behind = body_x * normal_x + rise * normal_y < 0.0
  edge = F64(plan.screen.height) / if rise * normal_x > body_x * normal_y { 2.0 } else { -2.0 }
  to_edge = (body_x + edge * normal_y).hypot(rise - edge * normal_x)
  var found = Extremes {}
  for row in -100..=100 {
    along = F64(plan.screen.height * row) / 200.0
    (x, y) = (-along * normal_y, F64(setting.height) + along * normal_x)
    (to_eye_x, to_eye_y) = (body_x - x, F64(traveler.eye_height) - y)
    facing = to_eye_x * normal_x + to_eye_y * normal_y
    for column in -1..=1 {
      z = F64(plan.screen.width * column) / 2.0
      arm = if is_behind {
        to_edge + (along - edge).abs()
      } else {
        to_eye_x.hypot(to_eye_y - F64(plan.shoulder_drop))
      }

      angle = (facing / to_eye_x.hypot(to_eye_y).hypot(z)).clamp(-1.0, 1.0).acos()
      found.farthest = max(found.farthest, arm.hypot(z))
      found.steepest = max(found.steepest, angle.to_degrees() * 100.0)
    }

    (ray_x, ray_y) = (2.0 * facing * normal_x - to_eye_x, 2.0 * facing * normal_y - to_eye_y)
    if facing > 0.0 and ray_y > 0.0 {
      on_ceiling = x + ray_x / ray_y * (F64(plan.light.height) - y)
      miss = (on_ceiling - F64(plan.light.distance)).abs() - F64(plan.light.width) / 2.0
      found.nearest_to_light = min(found.nearest_to_light, miss)
    }
  }

  found
}

test "the rules agree with tracing rays across the room, except within rounding of a limit" (
  seed: u64,
) {
  plan = likely_plan(seed)
  for i, height in plan.mount.holes {
    setting = Setting { height, tilt: plan.mount.stops[i] }
    kiosk = Kiosk(plan, setting)
    for traveler in plan.travelers {
      found = sample_glass(plan, setting, traveler)
      spare_reach = F64(traveler.reach) - found.farthest
      spare_angle = F64(plan.view_limit) - found.steepest
      if spare_reach.abs() > 2.0 { expect meets(kiosk, traveler, :reach) == (spare_reach > 0.0) }
      if spare_angle.abs() > 10.0 { expect meets(kiosk, traveler, :sight) == (spare_angle > 0.0) }
      if found.nearest_to_light.abs() > 100.0 {
        expect meets(kiosk, traveler, :glare) == (found.nearest_to_light > 0.0)
      }
    }
  }
}

test "any plan that the page accepts can be judged" (plan: Plan, setting: Setting) {
  expect passes(plan, setting) == plan.travelers.all(it => unmet(plan, setting, it).is_empty())
}
