// The exact rules for reach, viewing angle and glare. They work in the screen's own frame, where
// the touch area is a rectangle around the origin, however the screen is mounted.
part proofs/glare
part proofs/reach

// No two things in a plan are 100 meters apart.
pub type Offset = Int where -1_000_000 <= it <= 1_000_000
pub type Extent = Int where 0 <= it <= 1_000_000

// The tangent of an angle, in millionths.
pub const slope_scale = 1_000_000
pub type Slope = Int where 0 <= it <= 100 * slope_scale

pub data Area { half_width: Extent, half_height: Extent }

// A place in line with the middle of the screen. `up` runs along the glass toward its top edge, and
// `out` is straight out from the glass.
pub data Place { up: Offset, out: Offset }

// A point on the glass.
pub data Spot { across: Offset, up: Offset }

pub spec fn Area.has(self, spot: Spot) -> Bool {
  spot.across.abs() <= @half_width and spot.up.abs() <= @half_height
}

// No spot is harder to reach or to see than this one.
pub fn Area.farthest_corner(self, from: Place) -> Spot {
  Spot { across: @half_width, up: if from.up > 0 { -@half_height } else { @half_height } }
}

// How far up the glass the nearer of its top and bottom edges is.
pub fn Area.nearer_edge(self, from: Place) -> Offset {
  if from.up > 0 { @half_height } else { -@half_height }
}

// The square of the distance along the glass, from the point straight in front of a place.
pub fn sideways_squared(from: Place, spot: Spot) -> Int {
  spot.across * spot.across + (spot.up - from.up) * (spot.up - from.up)
}

pub spec fn distance_squared(from: Place, spot: Spot) -> Int {
  spot.across * spot.across + (from.up - spot.up) * (from.up - spot.up) + from.out * from.out
}

// A path over an edge and then along the glass is shortest when it's straight once it's unfolded at
// that edge. `to_edge` is how far the shoulder is from there.
spec fn unfolded_squared(to_edge: Int, edge: Int, spot: Spot) -> Int {
  length = to_edge + (spot.up - edge).abs()
  length * length + spot.across * spot.across
}

pub fn Area.can_touch(self, shoulder: Place, reach: Extent, spot: Spot) -> Bool {
  spec edge = if shoulder.up > 0 { @half_height } else { -@half_height }
  spec to_edge_squared = distance_squared(shoulder, Spot { across: 0, up: edge })

  claim if shoulder.out >= 0 {
    result == (distance_squared(shoulder, spot) <= reach * reach)
  }

  // From behind the glass, the arm goes over the nearer edge. Its distance from that is seldom a
  // whole number, so these two hold it between the ones on either side.
  claim every whole: Size {
    if shoulder.out < 0 and result and whole * whole <= to_edge_squared {
      unfolded_squared(whole, edge, spot) <= reach * reach
    }
  }

  claim every whole: Size {
    if shoulder.out < 0
        and whole * whole >= to_edge_squared
        and unfolded_squared(whole, edge, spot) <= reach * reach {
      result
    }
  }

  if shoulder.out >= 0 {
    return sideways_squared(shoulder, spot) + shoulder.out * shoulder.out <= reach * reach
  }

  bend = @nearer_edge(shoulder)
  root_fits(
    (shoulder.up - bend) * (shoulder.up - bend) + shoulder.out * shoulder.out,
    (spot.up - bend).abs(),
    reach * reach - spot.across * spot.across,
  )
}

// Whether (√square + length)² <= budget. Squaring that again gets rid of the root.
fn root_fits(square: Size, length: Size, budget: Int) -> Bool {
  claim result == fits_twice_squared(square, length, budget)
  claim every whole: Size {
    whole_fits = (whole + length) * (whole + length) <= budget
    if result {
      whole_fits or whole * whole > square
    } else {
      not whole_fits or whole * whole < square
    }
  } by {
    squaring_is_exact(square, length, budget, whole)
  }

  left = budget - square - length * length
  left >= 0 and 4 * i128(square) * (length * length) <= i128(left) * left
}

// The sight lines that are within the limit form a cone, which meets the glass in a circle.
pub fn can_see(eye: Place, limit: Slope, spot: Spot) -> Bool {
  spec off_axis_squared = distance_squared(eye, spot) - eye.out * eye.out

  // The angle's tangent is never over the limit.
  claim if result {
    eye.out > 0
      and off_axis_squared * slope_scale * slope_scale <= (eye.out * limit) * (eye.out * limit)
  }

  // All that's lost is from rounding the circle down to a whole radius.
  claim every whole: Size {
    if eye.out > 0
        and whole * slope_scale <= eye.out * limit
        and off_axis_squared <= whole * whole {
      result
    }
  }

  radius = eye.out * limit / slope_scale
  eye.out > 0 and sideways_squared(eye, spot) <= radius * radius
}

pub fn Area.is_in_reach(self, shoulder: Place, reach: Extent) -> Bool {
  claim result == every spot: Spot {
    if @has(spot) { @can_touch(shoulder, reach, spot) }
  }

  prove every spot: Spot {
    if @has(spot) and shoulder.out < 0 and @can_touch(shoulder, reach, @farthest_corner(shoulder)) {
      @can_touch(shoulder, reach, spot)
    }
  } by {
    far_corner_is_hardest(self, shoulder, reach, spot)
  }

  @can_touch(shoulder, reach, @farthest_corner(shoulder))
}

pub fn Area.is_in_view(self, eye: Place, limit: Slope) -> Bool {
  claim result == every spot: Spot {
    if @has(spot) { can_see(eye, limit, spot) }
  }

  can_see(eye, limit, @farthest_corner(eye))
}

// A lamp's reflection is at (eye.up * lamp.out + lamp.up * eye.out) / (eye.out + lamp.out). This is
// how far that is above `up`, times the divisor, so its sign needs no rounding.
pub fn reflection_above(eye: Place, lamp: Place, up: Offset) -> Int {
  (eye.up - up) * lamp.out + (lamp.up - up) * eye.out
}

// Whether the eye sees, in the touch area, the point of a light that's a weighted mean of its ends.
pub spec fn Area.mirrors_point(
  self,
  eye: Place,
  a: Place,
  b: Place,
  of_a: Size,
  of_b: Size,
) -> Bool {
  lamp_up = of_a * a.up + of_b * b.up
  lamp_out = of_a * a.out + of_b * b.out
  divisor = (of_a + of_b) * eye.out + lamp_out
  eye.out > 0
    and lamp_out > 0
    and (eye.up * lamp_out + lamp_up * eye.out).abs() <= @half_height * divisor
}

// Whether the eye sees any of the light that runs from `a` to `b` reflected in the touch area.
pub spec fn Area.mirrors_any_point(self, eye: Place, a: Place, b: Place) -> Bool {
  opaque

  any of_a: Size {
    any of_b: Size { @mirrors_point(eye, a, b, of_a, of_b) }
  }
}

// A light's reflection is on the touch area if one of its ends is, or if it runs over an edge.
pub fn Area.mirrors(self, eye: Place, a: Place, b: Place) -> Bool {
  // No glare is missed, and none is made up.
  claim result == @mirrors_any_point(eye, a, b)

  proof glare_is_real(self, eye, a, b)
  proof glare_is_found(self, eye, a, b)

  // Most lights are reflected wholly past one edge, which is quick to see.
  (top, bottom) = (@half_height, -@half_height)
  if reflection_above(eye, a, top) > 0 and reflection_above(eye, b, top) > 0 { return false }
  if reflection_above(eye, a, bottom) < 0 and reflection_above(eye, b, bottom) < 0 { return false }
  @mirrors_lamp(eye, a)
    or @mirrors_lamp(eye, b)
    or runs_over(eye, a, b, top)
    or runs_over(eye, a, b, bottom)
}

fn Area.mirrors_lamp(self, eye: Place, lamp: Place) -> Bool {
  eye.out > 0
    and lamp.out > 0
    and reflection_above(eye, lamp, @half_height) <= 0
    and reflection_above(eye, lamp, -@half_height) >= 0
}

// Whether a point between the light's ends is in front of the glass, and is reflected at `up`.
fn runs_over(eye: Place, a: Place, b: Place, up: Offset) -> Bool {
  (a_above, b_above) = (reflection_above(eye, a, up), reflection_above(eye, b, up))
  eye.out > 0
    and min(a_above, b_above) < 0 < max(a_above, b_above)
    and b_above.abs() * a.out + a_above.abs() * b.out > 0
}
