// The kiosk from the side, with arm arcs, sight lines and reflected light.
import ../frame { Frame, box_for_one, drawn_points, in_cm, measures_offset }
import ../kiosk { Kiosk, nearest }
import ../plan { Light, Traveler, light_distance_limits }
import ../scene { incoming_light, reflected_light }
import ../state
import ../state/light_drag
import ../state/trial
import ../units { Unit, cm }
import ../verdict { meets, suits }
import ../wording { describe_setting }
import ./colors { color_of }
import ./figure { Figure }
import ./people { Lines, People }
import ./trial_controls { TrialControls }

pub view SideView() {
  var is_close_up = false
  var name_to_draw = ""

  // Everyone is drawn again if that traveler is renamed or removed.
  live only = if state.plan.travelers.any(it => it.name == @name_to_draw) {
    @name_to_draw
  } else {
    ""
  }

  <section class="panel">
    <header>
      <h2>"Side view"</h2>
      <div class="row screen-only">
        <select aria-label="Who to draw" value={@only} on.change={@name_to_draw = value}>
          <option value="">"Everyone"</option>
          for i, traveler in state.plan.travelers key i {
            <option value={traveler.name}>"Only {traveler.name}"</option>
          }
        </select>
        <label><input type="checkbox" role="switch" checked={edit @is_close_up}/> "Close up"</label>
      </div>
    </header>
    <Drawing is_close_up={@is_close_up} only={@only}/>
    <ul class="legend">
      <li><i class="key-arc"></i>"Reach at the screen's sides"</li>
      <li><i class="key-eye"></i>"Eyes"</li>
      <li><i class="key-sight"></i>"Sight line"</li>
      <li><i class="key-light"></i>"Reflected light"</li>
      <li><i class="key-unmet"></i>"Fails"</li>
    </ul>
    <TrialControls/>
    if @only.is_empty() and state.plan.travelers.size > 1 { <Lineup kiosk={trial.kiosk}/> }
  </section>
}

// The frame holds still during a drag, or the light would slide out from under the pointer.
data Drag { frame: Frame, start_x: F64, start_distance: Int }

view Drawing(is_close_up: Bool, only: Str) {
  var drag: Drag? = none
  live frame = @drag?.frame else Frame.around(state.plan, trial.shown, not is_close_up)

  fn follow(event: PointerEvent) {
    held = @drag else return
    moved = (event.client_x - held.start_x) / event.width * held.frame.size
    distance = held.start_distance + nearest(moved) * cm
    light_drag.move_to(distance.clamp(light_distance_limits.low, light_distance_limits.high))
  }

  <svg
    id="side-view"
    class="side-view"
    viewBox="{@frame.left} {@frame.top()} {@frame.size} {@frame.size}"
    font-size={@frame.pixel() * 14.0}
    role="img"
    aria-label="The kiosk from the side, {describe_setting(trial.shown, state.unit)}"
    on.pointermove={follow(event)}
    on.pointerup={
      @drag = none
      light_drag.let_go()
    }
    on.pointercancel={
      @drag = none
      light_drag.put_back()
    }
  >
    <Room frame={@frame} kiosk={trial.kiosk} light={state.plan.light}/>
    <Stand kiosk={trial.kiosk} travelers={state.plan.travelers}>
      for i, hole in state.plan.mount.holes key i {
        <circle class="hole" cx="0" cy={-in_cm(hole)} r="1.1"/>
      }
    </Stand>
    <Measures/>
    <People kiosk={trial.kiosk} only={only} frame={@frame}/>
    <Glass kiosk={trial.kiosk}/>
    <Lamp
      frame={@frame}
      light={state.plan.light}
      on.grab={@drag = Drag {
        frame: @frame,
        start_x: value,
        start_distance: state.plan.light.distance,
      }}
    />
  </svg>
}

// Each traveler at a kiosk of their own, so that no arm is mistaken for another's.
view Lineup(kiosk: Kiosk) {
  live box = box_for_one(state.plan, trial.shown)

  <ul class="lineup" aria-label="Each traveler alone">
    for i, traveler in state.plan.travelers key i {
      is_suited = suits(kiosk, traveler)
      <li class="person-{color_of(i)}" class.left-out={not is_suited}>
        <svg viewBox={@box} aria-hidden="true">
          <Stand kiosk={kiosk} travelers={[traveler]}/>
          <Figure kiosk={kiosk} traveler={traveler}/>
          <Lines kiosk={kiosk} traveler={traveler}/>
          <Glass kiosk={kiosk}/>
        </svg>
        if is_suited { {traveler.name} } else { "{traveler.name} is left out" }
      </li>
    }
  </ul>
}

view Glass(kiosk: Kiosk) {
  <polyline
    class="glass"
    class.unmet={kiosk.overlap() > 0}
    points={drawn_points([kiosk.top(), kiosk.bottom()])}
  />
}

view Room(frame: Frame, kiosk: Kiosk, light: Light) {
  live ceiling = -in_cm(light.height) - frame.pixel() * 6.0

  <polygon class="incoming" points={drawn_points(incoming_light(kiosk, light))}/>
  <polygon class="reflected" points={drawn_points(reflected_light(kiosk, light))}/>
  <rect class="slab" x={frame.left} y="0" width={frame.size} height={frame.size}/>
  <rect
    class="slab"
    x={frame.left}
    y={@ceiling - frame.size}
    width={frame.size}
    height={frame.size}
  />
}

view Lamp(frame: Frame, light: Light, on.grab: F64) {
  live x = in_cm(light.distance)
  live y = -in_cm(light.height)
  live inset = frame.pixel() * 32.0

  if frame.left <= @x <= frame.right() and @y >= frame.top() {
    <text
      class="hint screen-only"
      x={@x.clamp(frame.left + @inset, frame.right() - @inset)}
      y={@y}
      dy="1.3em"
    >
      "‹ drag ›"
    </text>
  }

  // An element keeps a pointer that strays off it only if it has a handler for moves, even an empty
  // one. They bubble up to the drawing, which follows them.
  <rect
    class="lamp"
    x={in_cm(light.distance - light.width / 2)}
    y={-in_cm(light.height) - frame.pixel() * 12.0}
    width={in_cm(light.width)}
    height={frame.pixel() * 12.0}
    rx={frame.pixel() * 3.0}
    on.pointerdown={if event.button == 0 { on.grab(event.client_x) }}
    on.pointermove={}
  />
}

// The post, the shelf, and the case of the screen. The children are drawn on the post.
view Stand(kiosk: Kiosk, travelers: [Traveler], children: view()) {
  live height = in_cm(trial.shown.height)
  live post = max(in_cm(state.plan.mount.holes.max() else 0), @height) + 6.0
  live half = in_cm(kiosk.area.half_height) + 1.5

  <path class="post" d="M-22 0 v-3 h18 V{-@post} h8 V-3 h10 V0 z"/>
  children()
  <rect
    class="shelf"
    class.unmet={travelers.any(traveler => not meets(kiosk, traveler, :shelf))}
    x="0"
    y={-in_cm(kiosk.shelf.height)}
    width={in_cm(kiosk.shelf.depth)}
    height="3.5"
    rx="1"
  />
  <g transform="translate(0 {-@height}) rotate({F64(-trial.shown.tilt) / 100.0})">
    <rect class="case" x="-4.5" y={-@half} width="4.5" height={@half * 2.0} rx="1.2"/>
  </g>
}

view Measures() {
  live height = in_cm(trial.shown.height)

  <path
    class="dimension"
    d="M-7 {-@height} H{-measures_offset} M{4.0 - measures_offset} {-@height} V0"
  />
  <text class="measure" x={-measures_offset} y={-@height / 2.0}>
    {state.unit.show(trial.shown.height)}
  </text>
  <text class="measure" x={-measures_offset} y={-@height / 2.0} dy="1.3em">
    "{Unit.degrees.show(trial.shown.tilt)} tilt"
  </text>
}
