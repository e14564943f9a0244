import ./fixtures { at, likely_plan, sam, simple, tia, wide_plan }
import ./plan { Light, Plan, Setting }
import ./ray_tracer { trace_margin, undecided }
import ./units { cm }

test "reach and viewing angle are measured to the far corners" {
  kiosk = Kiosk(simple, at(120, 0))

  // hypot(20, 30, 40) is 53.852 cm.
  expect examine(kiosk, sam, :reach) == Finding { need: :reach, spare: 614, end: :top }
  expect examine(kiosk, tia, :reach) == Finding { need: :reach, spare: 1614, end: :bottom }

  // atan(hypot(20, 50) / 40) is 53.40°.
  expect examine(kiosk, tia, :sight) == Finding { need: :sight, spare: -840, end: :bottom }
  expect examine(kiosk, tia, :shelf).spare == 3000
}

test "from behind the glass, the viewing angle is still to the worst point" {
  // The screen lies flat, 20 cm above Sam's eyes. The middle of its near edge is 30 cm ahead of
  // them, so they're 90° + atan(20 / 30) from straight on, which is 123.69°.
  found = examine(Kiosk(simple, at(140, 90)), sam, :sight)
  expect found == Finding { need: :sight, spare: -7869, end: :bottom }

  // A low screen that leans forward turns its back on Tia, and its top is nearest.
  over = examine(Kiosk(simple, at(50, -30)), tia, :sight)
  expect over.end == :top and over.spare is some(..-4500)
}

test "the end that's blamed changes as the screen's center passes the shoulder or the eyes" {
  for (need, level) in [(Need.reach, 100 * cm), (Need.sight, 120 * cm)] {
    expect examine(Kiosk(simple, Setting { height: level + 1, tilt: 0 }), sam, need).end == :top
    expect examine(Kiosk(simple, Setting { height: level - 1, tilt: 0 }), sam, need).end == :bottom
  }
}

test "glare is measured from the screen's edge to the nearer end of the light's image" {
  // That end is atan(180 / 160) up, which is 48.37°, and the top edge is atan(10 / 40), or 14.04°.
  found = examine(Kiosk(simple, at(120, 0)), sam, :glare)
  expect found == Finding { need: :glare, spare: 3433, end: :top }
}

test "a light behind the screen is nowhere near glaring" {
  plan = Plan { ..simple, light: Light { ..simple.light, distance: -10000 } }
  found = examine(Kiosk(plan, at(120, 0)), sam, :glare)
  expect found.spare is none and found.is_met()
}

test "a reflection can also miss below the screen" {
  // Sam's mirror image sees the bottom edge at 110.94°, and the light's nearer end at 74.38°.
  found = examine(Kiosk(simple, at(120, 60)), sam, :glare)
  expect found.end == :bottom and found.spare is some(3654..=3657)
}

test "only the part of a light that's in front of the glass counts" {
  // At 45°, the plane of the glass meets the ceiling 180 cm behind the pivot.
  light = Light { ..simple.light, distance: -18500 }
  (back, front) = Kiosk(simple, at(120, 45)).pose.lit_ends(light)
  expect back.x.is_near(-18000.0, 0.001) and front.x == -16500.0
}

fn compare_with_tracer(plan: Plan, setting: Setting) {
  kiosk = Kiosk(plan, setting)
  for traveler in plan.travelers {
    for need in Need.all {
      traced = trace_margin(plan, setting, traveler, need)
      if traced.slack == undecided { continue }
      spare = examine(kiosk, traveler, need).spare
      expect (spare is none) == (traced.spare is none)
      expect F64(spare else 0).is_near(traced.spare else 0.0, traced.slack)
      if traced.is_surely_met() { expect meets(kiosk, traveler, need) }
      if traced.is_surely_missed() { expect not meets(kiosk, traveler, need) }
    }
  }
}

test "every margin is the size that the ray tracer finds" (seed: u64) {
  for plan in [likely_plan(seed), wide_plan(seed)] {
    for setting in plan.mount.settings() { compare_with_tracer(plan, setting) }
  }
}

test "any plan that the page accepts has the ray tracer's margins" (plan: Plan, setting: Setting) {
  compare_with_tracer(plan, setting)
}

test "a light that's level with the glass or the eyes has the ray tracer's margins" {
  travelers = [190, 200, 230].map(it => Traveler { ..tia, eye_height: it * cm })
  for distance in [-60, -20, 0, 20, 60] {
    light = Light { distance: distance * cm, height: 200 * cm, width: 40 * cm }
    for height in [185, 190, 200, 210, 220] {
      for tilt in [-30, 0, 45, 90] {
        compare_with_tracer(Plan { ..simple, light, travelers }, at(height, tilt))
      }
    }
  }
}

// Otherwise the comparison could pass because everything failed there.
test "the wide plans both meet and miss each need, at extreme tilts under a high light" {
  var outcomes = Set<(Need, Bool, Bool)>()
  for seed in 0..100 {
    plan = wide_plan(u64(seed))
    if plan.light.height <= 440 * cm { continue }
    for setting in plan.mount.settings().filter(it => not -10 * degree <= it.tilt <= 60 * degree) {
      for traveler in plan.travelers {
        for need in Need.all {
          _ = outcomes.add((need, setting.tilt < 0, meets(Kiosk(plan, setting), traveler, need)))
        }
      }
    }
  }

  expect outcomes.size == Need.all.size * 4
}
