// The exact rules for the shelf and the room. They work in the side view, where those are level.
import ./touch_area { Offset }

part proofs/shelf

// `ahead` is from the pivot toward the traveler, and `height` is from the floor.
pub data Position { ahead: Offset, height: Offset }

// The screen's two edges, and the front edge of the shelf's top.
pub data Profile { top: Position, bottom: Position, lip: Position }

// Whether all of the screen is on or above the floor, and no higher than `ceiling`.
pub spec fn Profile.is_in_room(self, ceiling: Int) -> Bool {
  0 <= @bottom.height <= ceiling and 0 <= @top.height <= ceiling
}

// How far the screen goes into the floor or above `ceiling`, which is 0 if it does neither.
pub fn Profile.overlap(self, ceiling: Offset) -> Size {
  claim (result == 0) == @is_in_room(ceiling)

  max(max(-min(@bottom.height, @top.height), max(@bottom.height, @top.height) - ceiling), 0)
}

// Whether a point of the screen, which is a weighted mean of its edges, could be lowered by `drop`.
// It has to stay above the shelf, and a straight line to it has to get over the lip.
pub spec fn Profile.clears_point(
  self,
  from: Position,
  drop: Int,
  of_top: Size,
  of_bottom: Size,
) -> Bool {
  total = of_top + of_bottom
  x = of_top * @top.ahead + of_bottom * @bottom.ahead
  y = of_top * (@top.height - drop) + of_bottom * (@bottom.height - drop)
  is_behind_lip = x < total * @lip.ahead
  is_steep_enough = (y - total * from.height) * (from.ahead - @lip.ahead)
    >= (@lip.height - from.height) * (total * from.ahead - x)
  y >= total * @lip.height and (is_steep_enough or not is_behind_lip)
}

pub spec fn Profile.clears_every_point(self, from: Position, drop: Int) -> Bool {
  opaque

  every of_top: Size {
    every of_bottom: Size { @clears_point(from, drop, of_top, of_bottom) }
  }
}

// How far the screen could drop before the shelf is in its way, or in the way of a straight arm.
pub fn Profile.clearance(self, shoulder: Position) -> Int {
  require shoulder.ahead > @lip.ahead

  claim every drop: Int { @clears_every_point(shoulder, drop) == (drop <= result) }

  prove every drop: Int {
    @clears_every_point(shoulder, drop) == edges_clear(self, shoulder, drop)
  } by {
    edges_decide(self, shoulder, drop)
  }

  min(edge_clearance(@top, @lip, shoulder), edge_clearance(@bottom, @lip, shoulder))
}

fn edge_clearance(edge: Position, lip: Position, shoulder: Position) -> Int {
  require shoulder.ahead > lip.ahead

  climb = max(lip.height - shoulder.height, 0)
  past_lip = max(lip.ahead - edge.ahead, 0)
  edge.height - lip.height - (climb * past_lip).ceil_div(shoulder.ahead - lip.ahead)
}

// Only the arm is checked, but a shelf that it gets over can't hide any of the screen either.
pub proof fn shelf_hides_nothing(profile: Profile, shoulder: Position, eye: Position) {
  require eye.ahead == shoulder.ahead, eye.height >= shoulder.height

  claim if profile.clears_every_point(shoulder, 0) { profile.clears_every_point(eye, 0) }
}
