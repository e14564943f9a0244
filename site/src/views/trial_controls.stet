// Sliders for trying a setting, how that setting turns out, and the button that chooses it.
import ../picking { Direction, step_along }
import ../plan { Setting }
import ../state
import ../state/trial
import ../units { Limits, Unit }
import ../verdict { left_out }
import ../wording { list_names, list_troubles }
import ./answer { focus_answer }

pub view TrialControls() {
  <div class="screen-only">
    <Slider
      label="Try a height"
      amount={trial.shown.height}
      range={state.survey.bounds.heights}
      stops={state.plan.mount.holes}
      unit={state.unit}
      on.slide={trial.try_setting(Setting { ..trial.shown, height: value })}
    />
    <Slider
      label="Try a tilt"
      amount={trial.shown.tilt}
      range={state.survey.bounds.tilts}
      stops={state.plan.mount.stops}
      unit={:degrees}
      on.slide={trial.try_setting(Setting { ..trial.shown, tilt: value })}
    />
    <div class="row use">
      if trial.shown != state.answer {
        <UseSetting/>
      } else if state.has_passing_setting {
        <small class="muted">"To choose another setting, try it first."</small>
      }
    </div>
  </div>
  <Outcome/>
}

view UseSetting() {
  <button
    class="primary"
    disabled={not trial.can_choose_shown}
    on.click={
      focus_answer()
      trial.choose_shown()
    }
  >
    "Use this setting"
  </button>
  if not trial.can_choose_shown {
    <small class="muted">"It has to be on the mount, and suit everyone."</small>
  }
}

view Outcome() {
  live excluded = left_out(state.plan, trial.shown)

  <div class="row">
    if not state.plan.mount.offers(trial.shown) {
      <span class="badge warning">"Not on this mount"</span>
    }
    if @excluded.is_empty() {
      <span class="badge success">"Suits everyone"</span>
    } else {
      <span class="badge danger">"Leaves out {list_names(@excluded)}"</span>
    }
  </div>
  <ul class="troubles">
    for i, trouble in list_troubles(trial.kiosk, @excluded, state.unit) key i { <li>{trouble}</li> }
  </ul>
}

// The slider itself counts half units. Its arrow keys also stop at the mount's holes or tilt stops.
view Slider(label: Str, amount: Int, range: Limits, stops: [Int], unit: Unit, on.slide: Int) {
  fn step(event: KeyEvent) {
    if event.alt or event.meta { return }  // These are the browser's Back and Forward.
    direction: Direction = match event.key {
      "ArrowRight" | "ArrowUp" => :up
      "ArrowLeft" | "ArrowDown" => :down
      else => return
    }

    event.prevent_default()
    on.slide(step_along(range, unit, stops, amount, direction))
  }

  <label class="slider">
    <span>{label}</span>
    <input
      type="range"
      aria-label={label}
      aria-valuetext={unit.show(amount)}
      min={range.low.ceil_div(unit.half())}
      max={range.high.floor_div(unit.half())}
      value={amount.floor_div(unit.half())}
      on.input={on.slide(value * unit.half())}
      on.keydown={step(event)}
    />
    <strong>{unit.show(amount)}</strong>
  </label>
}
