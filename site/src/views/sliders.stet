// Sliders for trying a setting, which need no pointer.
import ../plan { Setting }
import ../state
import ../units { Limits, Unit }

pub view Sliders() {
  <div class="screen-only">
    <Slider
      label="Try a height"
      amount={state.shown.height}
      range={state.survey.bounds.heights}
      unit={state.unit}
      on.slide={state.try_setting(Setting { ..state.shown, height: value })}
    />
    <Slider
      label="Try a tilt"
      amount={state.shown.tilt}
      range={state.survey.bounds.tilts}
      unit={:degrees}
      on.slide={state.try_setting(Setting { ..state.shown, tilt: value })}
    />
  </div>
}

// The slider itself counts half units.
view Slider(label: Str, amount: Int, range: Limits, unit: Unit, on.slide: Int) {
  <label class="slider">
    <span>{label}</span>
    <input
      type="range"
      aria-label={label}
      aria-valuetext={unit.show(amount)}
      min={range.low.ceil_div(unit.half())}
      max={range.high.floor_div(unit.half())}
      value={amount.floor_div(unit.half())}
      on.input={on.slide(value * unit.half())}
    />
    <strong>{unit.show(amount)}</strong>
  </label>
}
