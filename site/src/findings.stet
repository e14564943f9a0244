// Measures how well a need is met. Whether it's met is left to the exact rules.
import ./kiosk { Kiosk, nearest }
import ./plan { Traveler }
import ./touch_area { Place, sideways_squared }
import ./units { degree }
import ./verdict { Need, meets }

pub type End = top | bottom

// `spare` is an angle for sight and glare, and otherwise a length. It's none where there's no
// margin to count, as with a light behind the screen. `end` is where it's tightest.
pub data Finding { key need: Need, spare: Int?, end: End }

pub fn Finding.is_met(self) -> Bool {
  claim result == ((@spare else 0) >= 0)

  @spare is not some(..0)
}

pub fn examine(kiosk: Kiosk, traveler: Traveler, need: Need) -> Finding {
  // Rounding never shows room to spare for a need that's missed, or the other way round.
  claim result.is_met() == meets(kiosk, traveler, need)

  // Reach and viewing angle always have a margin, and the shelf's is its clearance.
  claim result.need == need
  claim if need is :reach | :sight { result.spare is not none }
  claim if need == :shelf { result.spare == kiosk.shelf_clearance(traveler) }

  // A screen that fits the room has no margin for that, and one that doesn't misses by its overlap.
  claim if need == :room {
    if kiosk.overlap() == 0 { result.spare is none } else { result.spare == -kiosk.overlap() }
  }

  (measured, end) = match need {
    :reach => spare_reach(kiosk, traveler)
    :sight => spare_angle(kiosk, traveler)
    :glare => angle_from_glare(kiosk, traveler)
    :shelf => spare_height(kiosk, traveler)
    :room => miss_of_room(kiosk)
  }

  if not meets(kiosk, traveler, need) {
    return Finding { need, spare: min(measured else 0, -1), end }
  }

  Finding { need, spare: measured.map(spare => max(spare, 0)), end }
}

fn spare_reach(kiosk: Kiosk, traveler: Traveler) -> (Int?, End) {
  shoulder = kiosk.shoulder_place(traveler)
  needed = if shoulder.out < 0 {
    to_edge = F64(shoulder.up - kiosk.area.nearer_edge(shoulder)).hypot(F64(shoulder.out))
    (to_edge + F64(2 * kiosk.area.half_height)).hypot(F64(kiosk.area.half_width))
  } else {
    sideways_to_corner(kiosk, shoulder).hypot(F64(shoulder.out))
  }

  (traveler.reach - nearest(needed.ceil()), far_end(shoulder))
}

fn spare_angle(kiosk: Kiosk, traveler: Traveler) -> (Int?, End) {
  eye = kiosk.eye_place(traveler)

  // From behind the glass, it's the nearest point that faces away the most.
  (sideways, end) = if eye.out < 0 {
    (F64(max(eye.up.abs() - kiosk.area.half_height, 0)), near_end(eye))
  } else {
    (sideways_to_corner(kiosk, eye), far_end(eye))
  }

  (kiosk.view_limit - angle(sideways, F64(eye.out)), end)
}

// The angle at the eye between the touch area and the light's image. It's negative if they overlap.
fn angle_from_glare(kiosk: Kiosk, traveler: Traveler) -> (Int?, End) {
  eye = kiosk.eye_place(traveler)
  (a, b) = kiosk.light
  if eye.out <= 0 or (a.out <= 0 and b.out <= 0) { return (none, :top) }

  (to_a, to_b) = (angle_to_image(eye, a), angle_to_image(eye, b))
  above = min(to_a, to_b) - angle_to_image(eye, Place { up: kiosk.area.half_height, out: 0 })
  below = angle_to_image(eye, Place { up: -kiosk.area.half_height, out: 0 }) - max(to_a, to_b)
  if above > below { (above, :top) } else { (below, :bottom) }
}

fn spare_height(kiosk: Kiosk, traveler: Traveler) -> (Int?, End) {
  (kiosk.shelf_clearance(traveler), :bottom)
}

// No screen is tall enough to overlap at both ends.
fn miss_of_room(kiosk: Kiosk) -> (Int?, End) {
  if kiosk.overlap() == 0 { return (none, :top) }
  (-kiosk.overlap(), if kiosk.profile.bottom.height < 0 { :bottom } else { :top })
}

fn sideways_to_corner(kiosk: Kiosk, from: Place) -> F64 {
  F64(sideways_squared(from, kiosk.area.farthest_corner(from))).sqrt()
}

fn far_end(from: Place) -> End {
  if from.up > 0 { :bottom } else { :top }
}

fn near_end(from: Place) -> End {
  if from.up > 0 { :top } else { :bottom }
}

fn angle_to_image(eye: Place, place: Place) -> Int {
  angle(F64(place.up - eye.up), F64(place.out + eye.out))
}

fn angle(opposite: F64, adjacent: F64) -> Int {
  nearest(opposite.atan2(adjacent).to_degrees() * F64(degree))
}
