// What the map is drawn on, and how a click, a tap or a drag on it tries a setting.
import browser
import page
import ../chart { chart_size }
import ../holding
import ../kiosk { Point }
import ../picking { pick_setting }
import ../plan { Mount, Setting }
import ../state
import ../state/trial
import ../survey { Bounds }

// A mouse that moves fewer pixels than this is still clicking.
const drag_distance = 4.0

// `start` is in the window, since the map itself can move during a press.
data Press { start: Point, setting: Setting, is_drag: Bool = false }

// Where the map is in the window, and which settings it has.
data Layout { box: page.Rect, bounds: Bounds, mount: Mount }

// A field has entered what was typed, at this time by the browser's clock.
data Entry { time: F64, layout_before: Layout }

pub view MapSurface(children: view()) {
  var press: Press? = none
  var last_tried: Setting? = none
  var is_pointed_at = false
  var last_entry: Entry? = none

  // A mouse's press makes a field enter what was typed, and that's drawn before the map hears of
  // the press.
  task watch_fields {
    document.on_change(
      change => if @is_pointed_at {
        @last_entry = Entry { time: change.time_stamp, layout_before: measure() }
      },
      capture: true,
    )
  }

  fn begin(event: PointerEvent) {
    if event.button != 0 { return }
    time = browser.event_of(event.handle)?.time_stamp else panic("a press has an event")
    layout = match @last_entry.take() {
      some(entry) if entry.time >= time => entry.layout_before
      else => measure()
    }

    setting = layout.setting_under(event)
    @press = Press { start: in_window(event), setting }

    // A finger may be starting to scroll, so it only picks when it lifts.
    if not event.touch { try_here(setting) }
  }

  fn follow(event: PointerEvent) {
    held = copy @press else return
    is_drag = held.is_drag or held.start.distance_to(in_window(event)) >= drag_distance
    if event.touch or not is_drag { return }
    setting = measure().setting_under(event)
    @press = Press { ..held, setting, is_drag }
    try_here(setting)
  }

  fn try_here(setting: Setting) {
    holding.hold_still("#map")
    trial.try_setting(setting)
    @last_tried = setting
  }

  // A tap enters what was typed later, as the map takes the focus. If the tap was on the answer,
  // that may move the answer away, so its setting is tried again.
  <svg
    id="map"
    class="map"
    tabindex="-1"
    viewBox="0 0 {chart_size} {chart_size}"
    role="img"
    aria-label="A map of height against tilt. Its edges are listed below."
    on.pointerenter={@is_pointed_at = true}
    on.pointerleave={@is_pointed_at = false}
    on.pointerdown={begin(event)}
    on.pointermove={follow(event)}
    on.pointerup={if @press.take() is some(held) { try_here(held.setting) }}
    on.pointercancel={@press = none}
    on.focus={if @last_tried is some(setting) { trial.try_setting(setting) }}
    on.blur={@last_tried = none}
  >
    children()
  </svg>
}

fn measure() -> Layout {
  box = page.rect("#map") else panic("the map is always drawn")
  Layout { box, bounds: state.survey.bounds, mount: state.plan.mount }
}

fn in_window(event: PointerEvent) -> Point { Point { x: event.client_x, y: event.client_y } }

fn Layout.setting_under(self, event: PointerEvent) -> Setting {
  point = Point {
    x: (event.client_x - @box.x) * chart_size / @box.width,
    y: (event.client_y - @box.y) * chart_size / @box.height,
  }

  pick_setting(@bounds, @mount, state.unit, point)
}
