// Plans that the tests share.
import random
import ./examples { Example }
import ./kiosk { Point }
import ./plan { Light, Mount, Plan, Screen, Setting, Shelf, Traveler }
import ./units { Limits, cm, degree }

pub fn at(centimeters: Int, degrees: Int) -> Setting {
  Setting { height: centimeters * cm, tilt: degrees * degree }
}

pub const sam = Traveler {
  name: "Sam",
  posture: :seated,
  eye_height: 120 * cm,
  reach: 60 * cm,
  gap: 20 * cm,
}

pub const tia = Traveler {
  name: "Tia",
  posture: :standing,
  eye_height: 160 * cm,
  reach: 70 * cm,
  gap: 20 * cm,
}

// The numbers are round, so that answers can be worked out by hand. Both travelers are 40 cm from
// the pivot, and the touch area goes 20 cm to each side and 10 cm up and down.
pub const simple = Plan {
  screen: Screen { width: 40 * cm, height: 20 * cm },
  shelf: Shelf { depth: 20 * cm, height: 80 * cm },
  mount: Mount { holes: [100 * cm, 120 * cm, 140 * cm], stops: [0, 20 * degree, 40 * degree] },
  light: Light { distance: 100 * cm, height: 300 * cm, width: 40 * cm },
  view_limit: 45 * degree,
  shoulder_drop: 20 * cm,
  travelers: [sam, tia],
}

// A plan like a real one. In a plan that's generated from its type, nearly every setting fails.
pub fn likely_plan(seed: u64, most_travelers: Int = 3) -> Plan {
  var dice = random.new(seed)
  var travelers = List<Traveler>()
  for number in 0..=dice.below(most_travelers) {
    travelers.push(Traveler {
      name: "Traveler {number}",
      posture: :standing,
      eye_height: 95 * cm + dice.below(90 * cm),
      reach: 55 * cm + dice.below(40 * cm),
      gap: 10 * cm + dice.below(25 * cm),
    })
  }

  Plan {
    screen: Screen { width: 15 * cm + dice.below(30 * cm), height: 15 * cm + dice.below(30 * cm) },
    shelf: Shelf { depth: dice.below(35 * cm), height: 60 * cm + dice.below(35 * cm) },
    mount: Mount {
      holes: List.filled_by(4, _ => 85 * cm + dice.below(55 * cm)),
      stops: List.filled_by(4, _ => dice.below(70 * degree) - 10 * degree),
    },
    light: Light {
      distance: dice.below(500 * cm) - 150 * cm,
      height: 240 * cm + dice.below(200 * cm),
      width: 10 * cm + dice.below(150 * cm),
    },
    view_limit: 35 * degree + dice.below(30 * degree),
    shoulder_drop: 15 * cm + dice.below(10 * cm),
    travelers,
  }
}

// A plan from anywhere in the limits that the page accepts, and often from their ends.
pub fn wide_plan(seed: u64) -> Plan {
  var dice = random.new(seed)
  Plan {
    screen: Screen {
      width: draw(edit dice, plan.side_limits),
      height: draw(edit dice, plan.side_limits),
    },
    shelf: Shelf {
      depth: draw(edit dice, plan.depth_limits),
      height: draw(edit dice, plan.shelf_limits),
    },
    mount: Mount {
      holes: List.filled_by(3, _ => draw(edit dice, plan.hole_limits)),
      stops: List.filled_by(3, _ => draw(edit dice, plan.tilt_limits)),
    },
    light: Light {
      distance: draw(edit dice, plan.light_distance_limits),
      height: draw(edit dice, plan.light_height_limits),
      width: draw(edit dice, plan.light_width_limits),
    },
    view_limit: draw(edit dice, plan.view_limits),
    shoulder_drop: draw(edit dice, plan.drop_limits),
    travelers: List.filled_by(1 + dice.below(plan.max_travelers), number => Traveler {
      name: "Traveler {number}",
      posture: if dice.below(2) == 0 { :standing } else { :seated },
      eye_height: draw(edit dice, plan.eye_limits),
      reach: draw(edit dice, plan.reach_limits),
      gap: draw(edit dice, plan.gap_limits),
    }),
  }
}

fn draw(edit dice: random.Rng, limits: Limits) -> Int {
  match dice.below(8) {
    0 => limits.low
    1 => limits.high
    else => limits.low + dice.below(limits.high - limits.low)
  }
}

// A point is inside an outline if a line from it to the right crosses that an odd number of times.
pub fn encloses(outline: [Point], point: Point) -> Bool {
  var is_inside = false
  for i, from in outline {
    to = outline[(i + 1) % outline.size]
    if (from.y > point.y) == (to.y > point.y) { continue }
    if from.toward(to, (point.y - from.y) / (to.y - from.y)).x > point.x {
      is_inside = not is_inside
    }
  }

  is_inside
}

// The simple plan, on a mount that has just one setting.
pub fn fixed_at(setting: Setting) -> Plan {
  Plan { ..simple, mount: Mount { holes: [setting.height], stops: [setting.tilt] } }
}

pub const hall = Example.check_in_hall.plan()
pub const far_light = Plan { ..hall, light: Light { ..hall.light, distance: 180 * cm } }

// Only one whole depth of shelf makes this pass.
pub const narrow_view = Plan {
  ..hall,
  shelf: Shelf { ..hall.shelf, depth: 36 * cm },
  light: Light { ..hall.light, distance: 100 * cm },
  view_limit: 42 * degree,
}

// The screen's top edge is 5 cm higher than the light. That hangs a meter behind the kiosk, so the
// two don't touch, and there's no glare.
pub const near_light = Plan {
  ..hall,
  screen: Screen { ..hall.screen, height: 50 * cm },
  mount: Mount { holes: [180 * cm], stops: [0] },
  light: Light { ..hall.light, distance: -100 * cm, height: 200 * cm },
  view_limit: 70 * degree,
  travelers: [hall.travelers[2]],
}

pub const too_high = Plan { ..hall, mount: Mount { holes: [220 * cm], stops: [0] } }
