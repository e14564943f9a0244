// The buttons at the top of the page.
import icons { Icon }
import widgets/menus
import ../examples { Example }
import ../state
import ../units { Unit }

pub view Toolbar() {
  <div class="row screen-only">
    <div class="segmented" role="group" aria-label="Units">
      for unit in [Unit.centimeters, Unit.inches] {
        <button aria-pressed={state.unit == unit} on.click={state.set_unit(unit)}>
          {unit.symbol}
        </button>
      }
    </div>
    <menus.Menu>
      view label() { "Examples" <Icon name={icons.chevron_down}/> }
      for example in Example.all {
        <menus.MenuItem on.click={state.open(example.plan())}>{example.title}</menus.MenuItem>
      }
    </menus.Menu>
  </div>
}
