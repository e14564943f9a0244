// The setting that's being tried in the side view, and making it the team's choice.
import ../choice { can_choose, with_choice }
import ../kiosk { Kiosk }
import ../plan { Setting }
import ../state
import ./saved

var tried: Setting? = none

// The setting in the side view. A trial lapses if a change to the mount leaves it off the map.
pub live shown = match @tried {
  some(setting) if state.survey.bounds.has(setting) => setting
  else => state.answer
}

pub live kiosk = Kiosk(state.plan, @shown)

// Picking the answer goes back to following it.
pub fn try_setting(setting: Setting) {
  @tried = if setting == state.answer { none } else { setting }
}

pub fn end() { @tried = none }

pub live can_choose_shown = can_choose(state.plan, @shown)

pub fn choose_shown() {
  saved.write_edited(with_choice(saved.plan, @shown))
  end()
}
