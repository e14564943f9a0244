// Fields for measurements. An entry that can't be used stays in its field with some advice, and the
// plan keeps the value that it had.
import ../entry { read_amount, read_stops, write_stops }
import ../units { Limits, Unit }

pub view AmountField(label: Str, amount: Int, unit: Unit, limits: Limits, on.enter: Int) {
  var refusal: Refusal? = none

  fn enter(typed: Str) {
    @refusal = none
    on.enter(read_amount(typed, unit, limits) catch e {
      @refusal = Refusal { typed, advice: e.advice }
      return
    })
  }

  // A phone's pad of numbers has no minus sign.
  <Field
    label={label}
    text={unit.number(amount)}
    unit={unit}
    is_unsigned={limits.low >= 0}
    refusal={edit @refusal}
    on.enter={enter(value)}
  />
}

pub view StopsField(
  label: Str,
  stops: [Int],
  chosen: Int? = none,
  unit: Unit,
  limits: Limits,
  on.enter: List<Int>,
) {
  var refusal: Refusal? = none

  fn enter(typed: Str) {
    @refusal = none
    on.enter(read_stops(typed, unit, limits, before: stops, chosen: chosen) catch e {
      @refusal = Refusal { typed, advice: e.advice }
      return
    })
  }

  <div class="whole-row">
    <Field
      label={label}
      text={write_stops(stops, unit, limits)}
      unit={unit}
      refusal={edit @refusal}
      on.enter={enter(value)}
    />
  </div>
}

data Refusal { typed: Text, advice: Text }

view Field(
  label: Str,
  text: Str,
  unit: Unit,
  is_unsigned: Bool = false,
  edit refusal: Refusal?,
  on.enter: Text,
) {
  task forget_refusal {
    restart on text, unit

    @refusal = none
  }

  <div class="entry">
    <label>
      {label}
      <span class="input">
        <input
          aria-label="{label} ({unit.symbol})"
          aria-invalid={@refusal is not none}
          inputmode={if is_unsigned { "decimal" } else { "text" }}
          autocomplete="off"
          value={@refusal?.typed else text}
          on.change={on.enter(value)}
        />
        <span class="muted">{unit.symbol}</span>
      </span>
    </label>
    if @refusal is some(refused) {
      <small class="danger" role="alert">"{refused.advice} Still using {text}{unit.suffix}."</small>
    }
  </div>
}
