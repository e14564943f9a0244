// What the map is drawn on, and how a click, a tap or a drag on it tries a setting.
import ../chart { chart_size }
import ../holding
import ../kiosk { Point }
import ../plan { Setting }
import ../state/trial
import ./map_layout { measure_map }
import ./typed_figure

// A mouse that moves fewer pixels than this is still clicking.
const drag_distance = 4.0

// A mouse's press goes from clicking to lifted, by way of dragging if it moves. A finger's goes
// from touching to lifted. It tries nothing until it lifts, since it may be starting to scroll,
// which cancels it.
table Stage | is_tried: Bool {
  clicking  | true
  dragging  | true
  touching  | false
  lifted    | true
}

// `start` is in the window, since the map itself can move during a press. `setting` is the one that
// the press began on, and only a drag changes it.
data Press { stage: Stage, start: Point, setting: Setting }

pub view MapSurface(children: view()) {
  var press: Press? = none

  fn begin(event: PointerEvent) {
    if event.button != 0 { return }
    advance(Press {
      stage: if event.touch { :touching } else { :clicking },
      start: in_window(event),
      setting: typed_figure.layout_before(event).setting_under(event),
    })
  }

  fn follow_mouse(event: PointerEvent) {
    held = copy @press else return
    if held.stage == :dragging or held.start.distance_to(in_window(event)) >= drag_distance {
      advance(Press { ..held, stage: :dragging, setting: measure_map().setting_under(event) })
    }
  }

  fn lift() {
    if copy @press is some(held) { advance(Press { ..held, stage: :lifted }) }
  }

  // Every step of a press comes through here.
  fn advance(next: Press) {
    @press = if next.stage == :lifted { none } else { next }
    if not next.stage.is_tried { return }
    holding.hold_still("#map")
    trial.try_setting(next.setting)
    typed_figure.remember_tried(next.setting)
  }

  // The first four handlers are the life of a press, and the rest are for a typed figure.
  <svg
    id="map"
    class="map"
    tabindex="-1"
    viewBox="0 0 {chart_size} {chart_size}"
    role="img"
    aria-label="A map of height against tilt. Its edges are listed below."
    on.pointerdown={begin(event)}
    on.pointermove={if not event.touch { follow_mouse(event) }}
    on.pointerup={lift()}
    on.pointercancel={@press = none}
    on.pointerenter={typed_figure.set_map_pointed_at(true)}
    on.pointerleave={typed_figure.set_map_pointed_at(false)}
    on.focus={typed_figure.try_again()}
    on.blur={typed_figure.forget_tried()}
  >
    children()
  </svg>
}

fn in_window(event: PointerEvent) -> Point { Point { x: event.client_x, y: event.client_y } }
