// A slow model of README.md's rules, which shares no code with the real ones. It works in the
// room's frame with floats, tries points all over the glass, and searches where they use a formula.
import ./plan { Plan, Setting, Traveler }
import ./verdict { Need }

// `spare` is in the page's units. The page rounds each place to 0.1 mm and each margin to a whole
// unit, and `slack` is the most that this can change it by.
pub data Margin { spare: F64?, slack: F64 }

// How far rounding can move a traveler from a point of the glass. Their place is out by up to 0.71,
// a corner by 0.71, and the overhang that they stand back from by 0.5.
const drift = 2.0

// The slack where rounding decides whether there's a margin at all.
pub const undecided = 1e12

pub fn Margin.is_surely_met(self) -> Bool { (@spare else undecided) > @slack }
pub fn Margin.is_surely_missed(self) -> Bool { (@spare else undecided) < -@slack }

pub fn trace_margin(plan: Plan, setting: Setting, traveler: Traveler, need: Need) -> Margin {
  tilt = (F64(setting.tilt) / 100.0).to_radians()
  glass = Glass {
    center: Vector { x: 0.0, y: F64(setting.height) },
    normal: Vector { x: tilt.cos(), y: tilt.sin() },
    width: F64(plan.screen.width),
    height: F64(plan.screen.height),
  }

  lip = Vector { x: F64(plan.shelf.depth), y: F64(plan.shelf.height) }
  front = max(lip.x, glass.height / 2.0 * glass.normal.y.abs())
  eye = Vector { x: front + F64(traveler.gap), y: F64(traveler.eye_height) }
  shoulder = Vector { ..eye, y: eye.y - F64(plan.shoulder_drop) }
  match need {
    :reach => trace_reach(glass, shoulder, F64(traveler.reach))
    :sight => trace_sight(glass, eye, F64(plan.view_limit))
    :glare => trace_glare(glass, eye, plan)
    :shelf => trace_shelf(glass, shoulder, lip)
    :room => trace_room(glass, F64(plan.light.height))
  }
}

// x is toward the traveler, y is up, and z is along the row of kiosks.
data Vector { x: F64, y: F64, z: F64 = 0.0 }

fn Vector.to(self, other: Vector) -> Vector {
  Vector { x: other.x - @x, y: other.y - @y, z: other.z - @z }
}

fn Vector.dot(self, other: Vector) -> F64 { @x * other.x + @y * other.y + @z * other.z }
fn Vector.length(self) -> F64 { @dot(self).sqrt() }

data Glass { center: Vector, normal: Vector, width: F64, height: F64 }

fn Glass.upward(self) -> Vector { Vector { x: -@normal.y, y: @normal.x } }
fn Glass.distance_out(self, point: Vector) -> F64 { @center.to(point).dot(@normal) }

fn Glass.point(self, along: F64, across: F64 = 0.0) -> Vector {
  Vector { x: along * @upward().x, y: @center.y + along * @upward().y, z: across }
}

fn Glass.points(self) -> List<Vector> {
  var points = List<Vector>()
  for row in -3..=3 {
    for column in -1..=1 {
      points.push(@point(@height * F64(row) / 6.0, across: @width * F64(column) / 2.0))
    }
  }

  points
}

// How far a ray from the glass leans toward the top edge, in hundredths of a degree.
fn Glass.lean(self, along: F64, target: Vector) -> F64 {
  ray = @point(along).to(target)
  hundredths(ray.dot(@upward()).atan2(ray.dot(@normal)))
}

fn hundredths(radians: F64) -> F64 { radians.to_degrees() * 100.0 }
fn least(amounts: [F64]) -> F64 { amounts.min() else panic("something was measured") }
fn most(amounts: [F64]) -> F64 { amounts.max() else panic("something was measured") }

// The lowest number in a range for which something holds, given that it holds for all above it.
fn search(from: F64, to: F64, holds: fn(F64) -> Bool) -> F64 {
  var low = from, high = to
  while high - low > 1e-5 {
    middle = (low + high) / 2.0
    if holds(middle) { high = middle } else { low = middle }
  }

  high
}

fn trace_reach(glass: Glass, shoulder: Vector, reach: F64) -> Margin {
  Margin {
    spare: reach - most(glass.points().map(it => path_length(glass, shoulder, it))),
    slack: 1.0 + drift,
  }
}

// From behind the glass, this searches the nearer edge for the best place to cross it.
fn path_length(glass: Glass, shoulder: Vector, point: Vector) -> F64 {
  if glass.distance_out(shoulder) >= 0.0 { return shoulder.to(point).length() }
  (top, bottom) = (glass.point(glass.height / 2.0), glass.point(-glass.height / 2.0))
  edge = if shoulder.to(top).length() < shoulder.to(bottom).length() { top } else { bottom }
  best = search(-glass.width / 2.0, glass.width / 2.0, z => {
    by_way_of(Vector { ..edge, z: z + 0.001 }, shoulder, point)
      > by_way_of(Vector { ..edge, z }, shoulder, point)
  })

  by_way_of(Vector { ..edge, z: best }, shoulder, point)
}

fn by_way_of(bend: Vector, from: Vector, to: Vector) -> F64 {
  from.to(bend).length() + bend.to(to).length()
}

fn trace_sight(glass: Glass, eye: Vector, limit: F64) -> Margin {
  level = search(-glass.height / 2.0, glass.height / 2.0, it => glass.lean(it, eye) < 0.0)
  rays = (glass.points() + [glass.point(level)]).map(it => it.to(eye))
  worst = rays.min_by(it => it.dot(glass.normal) / it.length()) else panic("the glass has points")
  angle = (worst.dot(glass.normal) / worst.length()).clamp(-1.0, 1.0).acos()
  Margin { spare: limit - hundredths(angle), slack: 1.0 + hundredths(drift / worst.length()) }
}

fn trace_glare(glass: Glass, eye: Vector, plan: Plan) -> Margin {
  y = F64(plan.light.height)
  back = F64(plan.light.distance) - F64(plan.light.width) / 2.0
  front = back + F64(plan.light.width)
  ahead = min(glass.distance_out(eye), glass.distance_out(Vector { x: front, y }))
  if ahead < 1.0 {
    return Margin { spare: none, slack: if ahead > 0.0 { undecided } else { 0.0 } }
  }

  first_lit = search(back, front, x => glass.distance_out(Vector { x, y }) > 0.0)
  lamps = List.filled_by(5, i => Vector { x: first_lit + (front - first_lit) * F64(i) / 4.0, y })

  // A ray bounces where it leaves at the angle that it came in at, which may be past an edge.
  glints = lamps.map(lamp => search(-1e6, 1e6, it => glass.lean(it, lamp) < -glass.lean(it, eye)))
  (top, bottom) = (glass.height / 2.0, -glass.height / 2.0)
  above = glass.lean(top, eye) - glass.lean(least(glints), eye)
  below = glass.lean(most(glints), eye) - glass.lean(bottom, eye)
  nearest = least((lamps + [glass.point(top), glass.point(bottom)]).map(it => it.to(eye).length()))
  Margin { spare: max(above, below), slack: 1.0 + hundredths(2.0 * drift / nearest) }
}

fn trace_shelf(glass: Glass, shoulder: Vector, lip: Vector) -> Margin {
  if lip.x == 0.0 { return Margin { spare: none, slack: 0.0 } }
  spare = drop_until_blocked(glass, shoulder, lip)

  // A steep arm turns a small step sideways into a large one up.
  nudged = drop_until_blocked(glass, shoulder, Vector { ..lip, x: lip.x + 1.0 })
  Margin { spare, slack: 2.0 + spare - nudged }
}

fn drop_until_blocked(glass: Glass, shoulder: Vector, lip: Vector) -> F64 {
  points = glass.points()
  search(-1e7, 1e7, drop => {
    points.any(point => is_blocked(Vector { ..point, y: point.y - drop }, shoulder, lip))
  })
}

fn is_blocked(point: Vector, shoulder: Vector, lip: Vector) -> Bool {
  arm = shoulder.to(point)
  share_at_lip = (lip.x - shoulder.x) / arm.x
  point.y < lip.y or (share_at_lip < 1.0 and shoulder.y + arm.y * share_at_lip < lip.y)
}

// Rounding moves an edge by up to 1, which decides whether one that's about level has a margin.
fn trace_room(glass: Glass, ceiling: F64) -> Margin {
  spare = least(glass.points().map(it => min(it.y, ceiling - it.y)))
  if spare.abs() <= 1.0 { return Margin { spare: none, slack: undecided } }
  if spare > 0.0 { Margin { spare: none, slack: 0.0 } } else { Margin { spare, slack: 1.0 } }
}
