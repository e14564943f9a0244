// A press on the map also enters any figure that was typed and left in its field. That changes the
// plan partway through the press, which takes one repair for a mouse and one for a finger.
import browser
import ../plan { Setting }
import ../state/trial
import ./map_layout { Layout, measure_map }

// A mouse's press enters the figure first, and that's drawn before the map hears of the press. So
// the map is measured as the field changes, while it's still where the mouse saw it.

// `time` is by the browser's clock, as a press's is.
data FieldChange { time: F64, layout_before: Layout }

var last_change: FieldChange? = none

// Measuring makes the browser lay the page out. This spares it that for all the figures that are
// entered with the pointer elsewhere, which no press on the map can have caused.
var is_map_pointed_at = false

pub fn set_map_pointed_at(is_pointed_at: Bool) { @is_map_pointed_at = is_pointed_at }

task watch_fields {
  document.on_change(
    change => if @is_map_pointed_at {
      @last_change = FieldChange { time: change.time_stamp, layout_before: measure_map() }
    },
    capture: true,
  )
}

// The map as it was when this press began. An older change, as from Enter, had been seen by then.
pub fn layout_before(press: PointerEvent) -> Layout {
  time = browser.event_of(press.handle)?.time_stamp else panic("a press has an event")
  match @last_change.take() {
    some(change) if change.time >= time => change.layout_before
    else => measure_map()
  }
}

// A finger's tap enters the figure last, as the map takes the focus. If the tap was on the answer,
// it began no trial, and the figure may move the answer away. So its setting is tried again.

var last_tried: Setting? = none

pub fn remember_tried(setting: Setting) { @last_tried = setting }
pub fn forget_tried() { @last_tried = none }

pub fn try_again() {
  if @last_tried is some(setting) { trial.try_setting(setting) }
}
