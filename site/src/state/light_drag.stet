// Dragging the light. The page follows it at once, and it's saved, as one step, when it's let go.
import ../plan { LightDistance }
import ../state
import ./saved

// Where the light is being dragged to.
pub var distance: LightDistance? = none
pub live is_held = @distance is not none

// The ways are above the side view, which would jump if their room came or went during a drag.
var had_room_for_ways = false

pub live has_room_for_ways = if @is_held {
  @had_room_for_ways
} else {
  not state.has_passing_setting
}

pub fn move_to(dragged_to: LightDistance) {
  @had_room_for_ways = @has_room_for_ways
  @distance = dragged_to
}

pub fn put_back() { @distance = none }

pub fn let_go() {
  if @distance.take() is some(dropped_at) { saved.change(it => it.light.distance = dropped_at) }
}
