// Looks between the nodes of the map's grid, for a passing area that's too thin to take in any.
import ./contour { Grid, halfway }
import ./kiosk { Kiosk }
import ./plan { Plan, Setting, Traveler }
import ./touch_area { Spot, can_see }
import ./verdict { Need, meets, passes }

pub fn find_sliver(plan: Plan, grid: Grid) -> Setting? {
  for row in 1..grid.heights.size {
    for column in 1..grid.tilts.size {
      low = Setting { height: grid.heights[row - 1], tilt: grid.tilts[column - 1] }
      high = Setting { height: grid.heights[row], tilt: grid.tilts[column] }
      if search_cell(plan, low, high) is some(found) { return found }
    }
  }

  none
}

// A cell is so small that a trouble at all four corners is taken to fill it. Any other is halved.
fn search_cell(plan: Plan, low: Setting, high: Setting) -> Setting? {
  corners = [low, Setting { ..low, tilt: high.tilt }, Setting { ..high, tilt: low.tilt }, high]
  kiosks = corners.map(corner => Kiosk(plan, corner))
  if plan.travelers.any(traveler => has_same_trouble(kiosks, traveler)) { return none }
  if corners.first_where(corner => passes(plan, corner)) is some(found) { return found }

  (tall, wide) = (high.height - low.height, high.tilt - low.tilt)
  if max(tall, wide) <= 1 { return none }
  middle = halfway(low, high)
  (first_high, second_low) = if tall > wide {
    (Setting { ..high, height: middle.height }, Setting { ..low, height: middle.height })
  } else {
    (Setting { ..high, tilt: middle.tilt }, Setting { ..low, tilt: middle.tilt })
  }

  search_cell(plan, low, first_high) else search_cell(plan, second_low, high)
}

// The screen's two ends count separately, since too low and too high may have room between them.
fn has_same_trouble(kiosks: [Kiosk], traveler: Traveler) -> Bool {
  area = kiosks[0].area
  for up in [area.half_height, -area.half_height] {
    spot = Spot { across: area.half_width, up }
    if kiosks.all(it => not area.can_touch(it.shoulder_place(traveler), traveler.reach, spot))
        or kiosks.all(it => not can_see(it.eye_place(traveler), it.view_slope, spot)) {
      return true
    }
  }

  [Need.glare, :shelf, :room].any(need => kiosks.all(it => not meets(it, traveler, need)))
}
