// Decides whether a setting passes, and who it leaves out.
import ./kiosk { Kiosk }
import ./plan { Plan, Setting, Traveler }
import ./touch_area { Spot, can_see }

pub table Need | label: Str {
  reach        | "Reach"
  sight        | "Viewing angle"
  glare        | "Glare"
  shelf        | "Shelf"
  room         | "Room"
}

// What a traveler is owed, said point by point and without the shortcuts that the code takes.
pub spec fn holds_everywhere(kiosk: Kiosk, traveler: Traveler, need: Need) -> Bool {
  opaque

  area = kiosk.area
  match need {
    :reach => {
      shoulder = kiosk.shoulder_place(traveler)
      every spot: Spot {
        if area.has(spot) { area.can_touch(shoulder, traveler.reach, spot) }
      }
    }
    :sight => {
      eye = kiosk.eye_place(traveler)
      every spot: Spot {
        if area.has(spot) { can_see(eye, kiosk.view_slope, spot) }
      }
    }
    :glare => not area.mirrors_any_point(kiosk.eye_place(traveler), kiosk.light.0, kiosk.light.1)
    :shelf => kiosk.shelf.depth == 0
      or kiosk.profile.clears_every_point(kiosk.shoulder_position(traveler), 0)
    :room => kiosk.profile.is_in_room(kiosk.light_height)
  }
}

pub spec fn can_use(kiosk: Kiosk, traveler: Traveler) -> Bool {
  opaque

  holds_everywhere(kiosk, traveler, :reach)
    and holds_everywhere(kiosk, traveler, :sight)
    and holds_everywhere(kiosk, traveler, :glare)
    and holds_everywhere(kiosk, traveler, :shelf)
    and holds_everywhere(kiosk, traveler, :room)
}

pub fn meets(kiosk: Kiosk, traveler: Traveler, need: Need) -> Bool {
  match need {
    :reach => kiosk.area.is_in_reach(kiosk.shoulder_place(traveler), traveler.reach)
    :sight => kiosk.area.is_in_view(kiosk.eye_place(traveler), kiosk.view_slope)
    :glare => not kiosk.area.mirrors(kiosk.eye_place(traveler), kiosk.light.0, kiosk.light.1)
    :shelf => kiosk.shelf_clearance(traveler) is not some(..0)
    :room => kiosk.overlap() == 0
  }
}

pub fn suits(kiosk: Kiosk, traveler: Traveler) -> Bool {
  Need.all.all(need => meets(kiosk, traveler, need))
}

// These aren't claims of the two functions, where they would swamp the proof about `filter` below.
pub proof fn verdict_is_exact(kiosk: Kiosk, traveler: Traveler) {
  claim every need: Need {
    if meets(kiosk, traveler, need) returns is_met {
      is_met == holds_everywhere(kiosk, traveler, need)
    }
  }

  claim if suits(kiosk, traveler) returns is_suited { is_suited == can_use(kiosk, traveler) }
}

// A setting passes if this is empty.
pub fn left_out(plan: Plan, setting: Setting) -> List<Traveler> {
  claim result == plan.travelers.filter(traveler => not suits(Kiosk(plan, setting), traveler))
  claim result.is_empty() == every it in plan.travelers { can_use(Kiosk(plan, setting), it) }

  // A screen that can't be mounted is no use to anyone.
  claim Kiosk(plan, setting).profile.is_in_room(plan.light.height) or result == plan.travelers

  kiosk = Kiosk(plan, setting)
  found = plan.travelers.filter(traveler => not suits(kiosk, traveler))
  prove found.is_empty() == every it in plan.travelers { suits(kiosk, it) }
  prove every it in plan.travelers { suits(kiosk, it) returns _ }
  prove every it in plan.travelers { suits(kiosk, it) == can_use(kiosk, it) } by {
    verdict_is_exact(kiosk, it)
  }

  found
}

pub fn passes(plan: Plan, setting: Setting) -> Bool {
  claim result == every it in plan.travelers { can_use(Kiosk(plan, setting), it) }
  claim if result { Kiosk(plan, setting).profile.is_in_room(plan.light.height) }

  kiosk = Kiosk(plan, setting)
  for i, traveler in plan.travelers {
    invariant every it in plan.travelers[..i] { suits(kiosk, it) returns _ and suits(kiosk, it) }

    proof verdict_is_exact(kiosk, traveler)
    if not suits(kiosk, traveler) { return false }
  }

  prove every it in plan.travelers { can_use(kiosk, it) } by { verdict_is_exact(kiosk, it) }
  true
}
