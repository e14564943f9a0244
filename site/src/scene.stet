// The lines of the side view, as points in the room.
import ./findings { examine }
import ./kiosk { Kiosk, Point, Pose, radians }
import ./plan { Light, Traveler }
import ./units { cm, degree }
import ./verdict { meets }

// A ray this long leaves any picture.
const ray_length = F64(10_000 * cm)

const arc_overrun = radians(20 * degree)

// An arm spends some of its length going sideways to a corner, and this is what's left. So an arc
// with this radius takes in the whole screen just when the traveler can reach all of it.
pub fn arc_radius(kiosk: Kiosk, traveler: Traveler) -> F64 {
  F64(max(traveler.reach.pow(2) - kiosk.area.half_width.pow(2), 0)).sqrt()
}

// The top, the middle and the bottom of the arc, which sweeps a little past both edges of the
// screen.
pub fn arc_points(kiosk: Kiosk, traveler: Traveler) -> List<Point> {
  shoulder = kiosk.shoulder(traveler)
  radius = arc_radius(kiosk, traveler)
  lifts =
    [kiosk.top(), kiosk.bottom()].map(edge => (edge.y - shoulder.y).atan2(shoulder.x - edge.x))
  (high, low) = (max(lifts[0], lifts[1]) + arc_overrun, min(lifts[0], lifts[1]) - arc_overrun)
  [high, (high + low) / 2.0, low].map(lift => {
    Point { x: shoulder.x - radius * lift.cos(), y: shoulder.y + radius * lift.sin() }
  })
}

// The shoulder, the elbow and the fingertip, stretching for the farther edge of the screen.
pub fn arm(kiosk: Kiosk, traveler: Traveler) -> List<Point> {
  shoulder = kiosk.shoulder(traveler)
  target = if examine(kiosk, traveler, :reach).end == :top { kiosk.top() } else { kiosk.bottom() }
  distance = shoulder.distance_to(target)
  length = arc_radius(kiosk, traveler)
  span = min(length, distance)
  fingertip = shoulder.toward(target, span / distance)
  middle = shoulder.toward(fingertip, 0.5)
  sag = (length * length - span * span).sqrt() / 6.0
  [shoulder, Point { x: middle.x, y: middle.y - sag }, fingertip]
}

pub fn sight_lines(kiosk: Kiosk, traveler: Traveler) -> List<Point> {
  [kiosk.top(), kiosk.eye(traveler), kiosk.bottom()]
}

// The outline of the light that falls on the glass, which is empty if none does.
pub fn incoming_light(kiosk: Kiosk, light: Light) -> List<Point> {
  (back, front) = kiosk.pose.lit_ends(light)
  if kiosk.pose.out(front) <= 0.0 { return [] }
  [kiosk.top(), back, front, kiosk.bottom()]
}

// The outline of the light that leaves the glass. An eye that's inside it sees glare.
pub fn reflected_light(kiosk: Kiosk, light: Light) -> List<Point> {
  pose = kiosk.pose
  (back, front) = pose.lit_ends(light)
  if pose.out(front) <= 0.0 { return [] }

  edge = F64(kiosk.area.half_height)
  highest = max(bounce(pose, back, edge), bounce(pose, front, edge))
  lowest = min(bounce(pose, back, -edge), bounce(pose, front, -edge))
  between = ray_end(pose, 0.0, (highest + lowest) / 2.0)
  [kiosk.top(), ray_end(pose, edge, highest), between, ray_end(pose, -edge, lowest), kiosk.bottom()]
}

// The angle from straight out at which a lamp's ray leaves the glass, toward the top edge.
fn bounce(pose: Pose, lamp: Point, up: F64) -> F64 { (up - pose.up(lamp)).atan2(pose.out(lamp)) }

fn ray_end(pose: Pose, up: F64, angle: F64) -> Point {
  foot = pose.on_glass(up + ray_length * angle.sin())
  out = ray_length * angle.cos()
  Point { x: foot.x + out * pose.cosine, y: foot.y + out * pose.sine }
}

// A ray from the light, by way of the middle of its reflection, to an eye that sees glare.
pub fn glare_ray(kiosk: Kiosk, light: Light, traveler: Traveler) -> List<Point>? {
  if meets(kiosk, traveler, :glare) { return none }
  (pose, eye, edge) = (kiosk.pose, kiosk.eye(traveler), F64(kiosk.area.half_height))
  (back, front) = pose.lit_ends(light)
  ends = [back, front].map(lamp => reflection(pose, eye, lamp).clamp(-edge, edge))
  up = (ends[0] + ends[1]) / 2.0
  glint = pose.on_glass(up)
  beyond = ray_end(pose, up, bounce(pose, eye, up))
  share = (F64(light.height) - glint.y) / (beyond.y - glint.y)
  some([if 0.0 <= share <= 1.0 { glint.toward(beyond, share) } else { back }, glint, eye])
}

fn reflection(pose: Pose, eye: Point, lamp: Point) -> F64 {
  (pose.up(eye) * pose.out(lamp) + pose.up(lamp) * pose.out(eye)) / (pose.out(eye) + pose.out(lamp))
}
