// Puts the screen, the light and the travelers in the room, and turns them into the screen's frame.
// This is where the trigonometry is, and each place is rounded to a tenth of a millimeter.
import ./clearance { Position, Profile }
import ./plan { Drop, Light, LightHeight, Plan, Setting, Shelf, Traveler, ViewLimit }
import ./touch_area { Area, Place, Slope, slope_scale }
import ./units { degree }

// A point in the side view. x is from the pivot toward the traveler, and y is up from the floor.
pub data Point { x: F64, y: F64 }

pub fn Point.toward(self, other: Point, share: F64) -> Point {
  Point { x: @x + (other.x - @x) * share, y: @y + (other.y - @y) * share }
}

pub fn Point.distance_to(self, other: Point) -> F64 { (other.x - @x).hypot(other.y - @y) }

fn Point.rounded(self) -> Position { Position { ahead: nearest(@x), height: nearest(@y) } }

pub fn radians(angle: Int) -> F64 { (F64(angle) / F64(degree)).to_radians() }

pub fn nearest(amount: F64) -> Int { amount.round().to_int() else panic("a measure is finite") }

// The plane of the glass.
pub data Pose { height: F64, sine: F64, cosine: F64 }

pub fn Pose.new(setting: Setting) -> Pose {
  tilt = radians(setting.tilt)
  Pose { height: F64(setting.height), sine: tilt.sin(), cosine: tilt.cos() }
}

pub fn Pose.up(self, point: Point) -> F64 { (point.y - @height) * @cosine - point.x * @sine }
pub fn Pose.out(self, point: Point) -> F64 { (point.y - @height) * @sine + point.x * @cosine }

pub fn Pose.place(self, point: Point) -> Place {
  Place { up: nearest(@up(point)), out: nearest(@out(point)) }
}

pub fn Pose.on_glass(self, up: F64) -> Point { Point { x: -up * @sine, y: @height + up * @cosine } }

// The ends of the part of the light that's in front of the glass, or of all of it if none is.
pub fn Pose.lit_ends(self, light: Light) -> (Point, Point) {
  half = F64(light.width) / 2.0
  back = Point { x: F64(light.distance) - half, y: F64(light.height) }
  front = Point { x: F64(light.distance) + half, y: F64(light.height) }
  (behind, ahead) = (-@out(back), @out(front))
  if behind > 0.0 and ahead > 0.0 {
    return (back.toward(front, behind / (behind + ahead)), front)
  }

  (back, front)
}

// A plan with its screen at one setting.
pub data Kiosk {
  pose: Pose,
  area: Area,
  shelf: Shelf,
  profile: Profile,
  light: (Place, Place),
  light_height: LightHeight,
  view_limit: ViewLimit,
  view_slope: Slope,
  shoulder_drop: Drop,
}

pub fn Kiosk.new(plan: Plan, setting: Setting) -> Kiosk {
  // Halving never loses a sliver of the touch area.
  claim plan.screen.width <= 2 * result.area.half_width <= plan.screen.width + 1
  claim plan.screen.height <= 2 * result.area.half_height <= plan.screen.height + 1

  // The rules get the plan's own measurements.
  claim result.shelf == plan.shelf and result.light_height == plan.light.height
  claim result.profile.lip.ahead == plan.shelf.depth
    and result.profile.lip.height == plan.shelf.height
  claim result.view_limit == plan.view_limit and result.shoulder_drop == plan.shoulder_drop

  pose = Pose(setting)
  (back, front) = pose.lit_ends(plan.light)
  half_height = plan.screen.height.ceil_div(2)
  top = pose.on_glass(F64(half_height)).rounded()
  Kiosk {
    pose,
    area: Area { half_width: plan.screen.width.ceil_div(2), half_height },
    shelf: plan.shelf,
    profile: Profile {
      top,
      bottom: Position { ahead: -top.ahead, height: 2 * setting.height - top.height },
      lip: Position { ahead: plan.shelf.depth, height: plan.shelf.height },
    },
    light: (pose.place(back), pose.place(front)),
    light_height: plan.light.height,
    view_limit: plan.view_limit,
    view_slope: nearest(radians(plan.view_limit).tan() * F64(slope_scale)),
    shoulder_drop: plan.shoulder_drop,
  }
}

pub fn Kiosk.top(self) -> Point { @pose.on_glass(F64(@area.half_height)) }
pub fn Kiosk.bottom(self) -> Point { @pose.on_glass(-F64(@area.half_height)) }

// People stop at the shelf, or at the screen if that sticks out farther.
pub fn Kiosk.front(self) -> F64 { max(F64(@shelf.depth), @bottom().x.abs()) }

pub fn Kiosk.eye(self, traveler: Traveler) -> Point {
  Point { x: @front() + F64(traveler.gap), y: F64(traveler.eye_height) }
}

pub fn Kiosk.shoulder(self, traveler: Traveler) -> Point {
  Point { x: @eye(traveler).x, y: F64(traveler.eye_height - @shoulder_drop) }
}

pub fn Kiosk.eye_place(self, traveler: Traveler) -> Place { @pose.place(@eye(traveler)) }
pub fn Kiosk.shoulder_place(self, traveler: Traveler) -> Place { @pose.place(@shoulder(traveler)) }

// The shoulder again, worked out in whole numbers, since rounding is slow in a browser.
pub fn Kiosk.shoulder_position(self, traveler: Traveler) -> Position {
  claim result.ahead > @profile.lip.ahead

  Position {
    ahead: max(@profile.lip.ahead, @profile.bottom.ahead.abs()) + traveler.gap,
    height: traveler.eye_height - @shoulder_drop,
  }
}

// The light's height counts as the ceiling, wherever the light hangs.
pub fn Kiosk.overlap(self) -> Size { @profile.overlap(@light_height) }

// A shelf with no depth isn't there.
pub fn Kiosk.shelf_clearance(self, traveler: Traveler) -> Int? {
  claim (result is none) == (@shelf.depth == 0)
  claim if result is some(room) {
    every drop: Int {
      @profile.clears_every_point(@shoulder_position(traveler), drop) == (drop <= room)
    }
  }

  if @shelf.depth == 0 { return none }
  @profile.clearance(@shoulder_position(traveler))
}
