// The buttons at the top of the page.
import icons { Icon }
import widgets/menus
import ../examples { Example }
import ../sharing
import ../state
import ../state/earlier_plans
import ../state/saved
import ../units { Unit }
import ./earlier_menu { EarlierMenu }

pub view Toolbar() {
  // It takes the focus if the menu of earlier plans goes.
  <div class="row screen-only" tabindex="-1">
    <button
      class="ghost icon"
      aria-label="Undo"
      data-tip="Undo"
      disabled={not saved.can_undo}
      on.click={saved.undo_change()}
    >
      <Icon name={icons.undo_2}/>
    </button>
    <button
      class="ghost icon"
      aria-label="Redo"
      data-tip="Redo"
      disabled={not saved.can_redo}
      on.click={saved.redo_change()}
    >
      <Icon name={icons.redo_2}/>
    </button>
    <div class="segmented" role="group" aria-label="Units">
      for unit in [Unit.centimeters, Unit.inches] {
        <button aria-pressed={state.unit == unit} on.click={state.set_unit(unit)}>
          {unit.symbol}
        </button>
      }
    </div>
    <menus.Menu>
      view label() { "Examples" <Icon name={icons.chevron_down}/> }
      for example in Example.all {
        <menus.MenuItem on.click={state.open(example.plan())}>{example.title}</menus.MenuItem>
      }
    </menus.Menu>
    if not earlier_plans.oldest_first.is_empty() { <EarlierMenu/> }
    <button aria-label="Copy link" on.click={sharing.copy_link()}>
      <Icon name={icons.link}/>
      <span class="wide-only">"Copy link"</span>
    </button>
  </div>
}
