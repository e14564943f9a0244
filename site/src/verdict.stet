// Decides whether a setting passes, and who it leaves out.
import ./kiosk { Kiosk }
import ./plan { Plan, Setting, Traveler }
import ./touch_area { Spot, can_see, can_touch }

pub table Need | label: Str {
  reach        | "Reach"
  sight        | "Viewing angle"
  glare        | "Glare"
  shelf        | "Shelf"
}

// What a traveler is owed, said point by point and without the shortcuts that the code takes.
pub spec fn holds_everywhere(kiosk: Kiosk, traveler: Traveler, need: Need) -> Bool {
  opaque

  area = kiosk.area
  match need {
    :reach => {
      shoulder = kiosk.shoulder_place(traveler)
      every spot: Spot {
        if area.has(spot) { can_touch(shoulder, traveler.reach, spot) }
      }
    }
    :sight => {
      eye = kiosk.eye_place(traveler)
      every spot: Spot {
        if area.has(spot) { can_see(eye, kiosk.view_slope, spot) }
      }
    }
    :glare => not area.mirrors_any_point(kiosk.eye_place(traveler), kiosk.light.0, kiosk.light.1)
    :shelf => kiosk.shelf.depth == 0
      or kiosk.profile().clears_every_point(kiosk.shoulder(traveler).rounded(), 0)
  }
}

pub spec fn can_use(kiosk: Kiosk, traveler: Traveler) -> Bool {
  opaque

  holds_everywhere(kiosk, traveler, :reach)
    and holds_everywhere(kiosk, traveler, :sight)
    and holds_everywhere(kiosk, traveler, :glare)
    and holds_everywhere(kiosk, traveler, :shelf)
}

pub fn meets(kiosk: Kiosk, traveler: Traveler, need: Need) -> Bool {
  claim result == holds_everywhere(kiosk, traveler, need)

  match need {
    :reach => kiosk.area.is_in_reach(kiosk.shoulder_place(traveler), traveler.reach)
    :sight => kiosk.area.is_in_view(kiosk.eye_place(traveler), kiosk.view_slope)
    :glare => not kiosk.area.mirrors(kiosk.eye_place(traveler), kiosk.light.0, kiosk.light.1)
    :shelf => kiosk.shelf_clearance(traveler) is not some(..0)
  }
}

pub fn suits(kiosk: Kiosk, traveler: Traveler) -> Bool {
  claim result == can_use(kiosk, traveler)

  meets(kiosk, traveler, :reach)
    and meets(kiosk, traveler, :sight)
    and meets(kiosk, traveler, :glare)
    and meets(kiosk, traveler, :shelf)
}

// A setting passes if this is empty.
pub fn left_out(plan: Plan, setting: Setting) -> List<Traveler> {
  claim result == plan.travelers.filter(traveler => not suits(Kiosk(plan, setting), traveler))
  claim result.is_empty() == every it in plan.travelers { can_use(Kiosk(plan, setting), it) }

  kiosk = Kiosk(plan, setting)
  found = unsuited(kiosk, plan.travelers)
  prove every it in plan.travelers { suits(kiosk, it) == can_use(kiosk, it) }
  found
}

fn unsuited(kiosk: Kiosk, travelers: [Traveler]) -> List<Traveler> {
  claim result == travelers.filter(traveler => not suits(kiosk, traveler))
  claim every it in travelers { suits(kiosk, it) returns _ }
  claim result.is_empty() == every it in travelers { suits(kiosk, it) }

  var found = List<Traveler>()
  for i, traveler in travelers {
    invariant found == travelers[..i].filter(it => not suits(kiosk, it))
    invariant every it in travelers[..i] { suits(kiosk, it) returns _ }
    invariant found.is_empty() == every it in travelers[..i] { suits(kiosk, it) }

    if not suits(kiosk, traveler) { found.push(traveler) }
  }

  found
}

pub fn passes(plan: Plan, setting: Setting) -> Bool {
  claim result == every it in plan.travelers { can_use(Kiosk(plan, setting), it) }

  left_out(plan, setting).is_empty()
}
