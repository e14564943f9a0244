// Decides whether a setting passes, and who it leaves out.
import ./kiosk { Kiosk }
import ./plan { Plan, Setting, Traveler }
import ./touch_area { Spot, can_see, can_touch }

pub table Need | label: Str {
  reach        | "Reach"
  sight        | "Viewing angle"
  glare        | "Glare"
  shelf        | "Shelf"
}

pub fn meets(kiosk: Kiosk, traveler: Traveler, need: Need) -> Bool {
  match need {
    :reach => kiosk.area.is_in_reach(kiosk.shoulder_place(traveler), traveler.reach)
    :sight => kiosk.area.is_in_view(kiosk.eye_place(traveler), kiosk.view_slope)
    :glare => not kiosk.area.mirrors(kiosk.eye_place(traveler), kiosk.light.0, kiosk.light.1)
    :shelf => kiosk.shelf_clearance(traveler) is not some(..0)
  }
}

// What a traveler is owed, said point by point and without the shortcuts that the code takes.
pub spec fn can_use(kiosk: Kiosk, traveler: Traveler) -> Bool {
  (eye, shoulder) = (kiosk.eye_place(traveler), kiosk.shoulder_place(traveler))
  reaches_all = every spot: Spot {
    if kiosk.area.has(spot) { can_touch(shoulder, traveler.reach, spot) }
  }

  sees_all = every spot: Spot {
    if kiosk.area.has(spot) { can_see(eye, kiosk.view_slope, spot) }
  }

  has_glare = kiosk.area.mirrors_any_point(eye, kiosk.light.0, kiosk.light.1)
  clears_shelf = if kiosk.shelf_clearance(traveler) is some(room) { room >= 0 }
  reaches_all and sees_all and not has_glare and clears_shelf
}

pub fn suits(kiosk: Kiosk, traveler: Traveler) -> Bool {
  claim result == can_use(kiosk, traveler)

  meets(kiosk, traveler, :reach)
    and meets(kiosk, traveler, :sight)
    and meets(kiosk, traveler, :glare)
    and meets(kiosk, traveler, :shelf)
}

// A setting passes if this is empty.
pub fn left_out(plan: Plan, setting: Setting) -> List<Traveler> {
  claim result == plan.travelers.filter(traveler => not suits(Kiosk(plan, setting), traveler))
  claim result.is_empty() == every it in plan.travelers { can_use(Kiosk(plan, setting), it) }

  kiosk = Kiosk(plan, setting)
  var found = List<Traveler>()
  for traveler in plan.travelers {
    if not suits(kiosk, traveler) { found.push(traveler) }
  }

  found
}

pub fn passes(plan: Plan, setting: Setting) -> Bool { left_out(plan, setting).is_empty() }
