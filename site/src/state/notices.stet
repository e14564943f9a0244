// The two notices that the plan on the page isn't the one that was opened in this tab. Each is this
// tab's alone, and outlasts a reload, since nobody may have looked at the tab yet.
import storage
import ../opening { Opened }
import ../state
import ./saved

// The plan that this tab had. It follows the saved one, until another tab opens one in its place.
live own = storage.slot<Opened?>("own_plan", none, area: :session, shows_notice: false)

pub live is_plan_swapped = @own.value is some(own) and saved.opened.replaces(own)

// Takes the saved plan as this tab's own, which ends the notice.
pub fn adopt_saved_plan() { @own.set(saved.opened) }

// Keeps up with the saved plan, but holds on to this tab's own while there's a notice about it.
pub fn adopt_unless_swapped() {
  if not @is_plan_swapped { adopt_saved_plan() }
}

task adopt_at_start { adopt_unless_swapped() }

pub fn bring_own_plan_back() {
  if copy @own.value is some(own) { state.open(own.plan()) }
}

live link_warning = storage.slot("is_link_damaged", false, area: :session, shows_notice: false)

pub live is_link_damaged = @link_warning.value

pub fn warn_of_damaged_link() { @link_warning.set(true) }
pub fn dismiss_link_warning() { @link_warning.set(false) }
