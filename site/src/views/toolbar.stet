// The buttons at the top of the page.
import icons { Icon }
import locale
import widgets/menus
import ../examples { Example }
import ../sharing
import ../state
import ../units { Unit }
import ../wording { describe_plan }

pub view Toolbar() {
  <div class="row screen-only">
    <button
      class="ghost icon"
      aria-label="Undo"
      data-tip="Undo"
      disabled={not state.can_undo}
      on.click={state.undo_change()}
    >
      <Icon name={icons.undo_2}/>
    </button>
    <button
      class="ghost icon"
      aria-label="Redo"
      data-tip="Redo"
      disabled={not state.can_redo}
      on.click={state.redo_change()}
    >
      <Icon name={icons.redo_2}/>
    </button>
    <div class="segmented" role="group" aria-label="Units">
      for unit in [Unit.centimeters, Unit.inches] {
        <button aria-pressed={state.unit == unit} on.click={state.set_unit(unit)}>
          {unit.symbol}
        </button>
      }
    </div>
    <menus.Menu>
      view label() { "Examples" <Icon name={icons.chevron_down}/> }
      for example in Example.all {
        <menus.MenuItem on.click={state.open(example.plan())}>{example.title}</menus.MenuItem>
      }
    </menus.Menu>
    if not state.earlier_plans.is_empty() { <EarlierPlans/> }
    <button aria-label="Copy link" on.click={sharing.copy_link()}>
      <Icon name={icons.link}/>
      <span class="wide-only">"Copy link"</span>
    </button>
  </div>
}

view EarlierPlans() {
  <menus.Menu>
    view label() { "Earlier plans" <Icon name={icons.chevron_down}/> }
    for i, earlier in reverse state.earlier_plans key i {
      <menus.MenuItem on.click={state.open(earlier.plan.value)}>
        <div>
          <span>"Plan {i + 1}: {describe_plan(earlier.plan.value, state.unit)}"</span>
          if earlier.set_aside_at is some(moment) {
            <small class="muted">"Set aside {locale.date_time(moment, time_style: :medium)}"</small>
          }
        </div>
      </menus.MenuItem>
    }
  </menus.Menu>
}
