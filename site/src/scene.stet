// The lines of the side view, as points in the room.
import ./findings { examine }
import ./kiosk { Kiosk, Point, Pose, radians }
import ./plan { Light, Traveler }
import ./units { cm, degree }
import ./verdict { meets }

// A ray this long leaves any picture.
const ray_length = F64(10_000 * cm)

const arc_overrun = radians(20 * degree)

// An arm spends some of its length going sideways to a corner, and this is what's left.
fn arm_length(kiosk: Kiosk, traveler: Traveler) -> F64 {
  F64(max(traveler.reach.pow(2) - kiosk.area.half_width.pow(2), 0)).sqrt()
}

// The edge that an arm has to go over, if its shoulder is behind the plane of the glass.
fn edge_in_the_way(kiosk: Kiosk, traveler: Traveler) -> Point? {
  shoulder = kiosk.shoulder(traveler)
  if kiosk.pose.out(shoulder) >= 0.0 { return none }
  kiosk.pose.on_glass(F64(kiosk.area.nearer_edge(kiosk.pose.place(shoulder))))
}

// It takes in the whole screen just when the traveler can reach all of it.
pub data Arc { center: Point, radius: F64 }

// An arm swings from the shoulder, or what's left of it does from the edge that it has gone over.
pub fn Arc.new(kiosk: Kiosk, traveler: Traveler) -> Arc {
  (shoulder, length) = (kiosk.shoulder(traveler), arm_length(kiosk, traveler))
  if edge_in_the_way(kiosk, traveler) is some(edge) and shoulder.distance_to(edge) < length {
    return Arc { center: edge, radius: length - shoulder.distance_to(edge) }
  }

  Arc { center: shoulder, radius: length }
}

// The top, the middle and the bottom of the arc, which sweeps a little past both edges of the
// screen.
pub fn arc_points(kiosk: Kiosk, traveler: Traveler) -> List<Point> {
  Arc { center, radius } = Arc(kiosk, traveler)
  edges = [kiosk.top(), kiosk.bottom()].filter(edge => edge != center)
  lifts = edges.map(edge => (edge.y - center.y).atan2(center.x - edge.x))
  (first, last) = (lifts[0], lifts[lifts.size - 1])
  (high, low) = (max(first, last) + arc_overrun, min(first, last) - arc_overrun)
  [high, (high + low) / 2.0, low].map(lift => {
    Point { x: center.x - radius * lift.cos(), y: center.y + radius * lift.sin() }
  })
}

// The shoulder, the bend and the fingertip, stretching for the farther edge of the screen.
pub fn arm(kiosk: Kiosk, traveler: Traveler) -> List<Point> {
  (shoulder, length) = (kiosk.shoulder(traveler), arm_length(kiosk, traveler))
  target = if examine(kiosk, traveler, :reach).end == :top { kiosk.top() } else { kiosk.bottom() }
  if edge_in_the_way(kiosk, traveler) is some(edge) {
    bend = stretch(shoulder, edge, length)
    return [shoulder, bend, stretch(bend, target, max(length - shoulder.distance_to(edge), 0.0))]
  }

  fingertip = stretch(shoulder, target, length)
  span = min(length, shoulder.distance_to(target))
  middle = shoulder.toward(fingertip, 0.5)
  var sag = (length * length - span * span).sqrt() / 6.0

  // An elbow sags no farther than the plane of the glass.
  if kiosk.pose.sine > 0.0 { sag = min(sag, kiosk.pose.out(middle) / kiosk.pose.sine) }
  [shoulder, Point { x: middle.x, y: middle.y - sag }, fingertip]
}

fn stretch(from: Point, to: Point, length: F64) -> Point {
  from.toward(to, min(length / from.distance_to(to), 1.0))
}

pub fn sight_lines(kiosk: Kiosk, traveler: Traveler) -> List<Point> {
  [kiosk.top(), kiosk.eye(traveler), kiosk.bottom()]
}

// The outline of the light that falls on the glass, which is empty if none does.
pub fn incoming_light(kiosk: Kiosk, light: Light) -> List<Point> {
  (back, front) = kiosk.pose.lit_ends(light)
  if kiosk.pose.out(front) <= 0.0 { return [] }
  [kiosk.top(), back, front, kiosk.bottom()]
}

// The outline of the light that leaves the glass. An eye that's inside it sees glare.
pub fn reflected_light(kiosk: Kiosk, light: Light) -> List<Point> {
  pose = kiosk.pose
  (back, front) = pose.lit_ends(light)
  if pose.out(front) <= 0.0 { return [] }

  edge = F64(kiosk.area.half_height)
  highest = max(bounce(pose, back, edge), bounce(pose, front, edge))
  lowest = min(bounce(pose, back, -edge), bounce(pose, front, -edge))
  between = ray_end(pose, 0.0, (highest + lowest) / 2.0)
  [kiosk.top(), ray_end(pose, edge, highest), between, ray_end(pose, -edge, lowest), kiosk.bottom()]
}

// The angle from straight out at which a lamp's ray leaves the glass, toward the top edge.
fn bounce(pose: Pose, lamp: Point, up: F64) -> F64 { (up - pose.up(lamp)).atan2(pose.out(lamp)) }

fn ray_end(pose: Pose, up: F64, angle: F64) -> Point {
  foot = pose.on_glass(up + ray_length * angle.sin())
  out = ray_length * angle.cos()
  Point { x: foot.x + out * pose.cosine, y: foot.y + out * pose.sine }
}

// A ray from the light, by way of the middle of its reflection, to an eye that sees glare.
pub fn glare_ray(kiosk: Kiosk, light: Light, traveler: Traveler) -> List<Point>? {
  if meets(kiosk, traveler, :glare) { return none }
  (pose, eye, edge) = (kiosk.pose, kiosk.eye(traveler), F64(kiosk.area.half_height))
  (back, front) = pose.lit_ends(light)
  ends = [back, front].map(lamp => reflection(pose, eye, lamp).clamp(-edge, edge))
  up = (ends[0] + ends[1]) / 2.0
  glint = pose.on_glass(up)
  beyond = ray_end(pose, up, bounce(pose, eye, up))
  share = (F64(light.height) - glint.y) / (beyond.y - glint.y)
  some([if 0.0 <= share <= 1.0 { glint.toward(beyond, share) } else { back }, glint, eye])
}

fn reflection(pose: Pose, eye: Point, lamp: Point) -> F64 {
  (pose.up(eye) * pose.out(lamp) + pose.up(lamp) * pose.out(eye)) / (pose.out(eye) + pose.out(lamp))
}
