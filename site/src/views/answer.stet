// The team's choice or the suggestion, or who is left out of the closest setting.
import icons { Icon }
import ../kiosk { Kiosk }
import ../state
import ../verdict { left_out, passes }
import ../wording { describe_setting, describe_unused_choice, list_names, list_troubles }

pub view Answer() {
  live excluded = left_out(state.plan, state.answer)

  <section
    id="answer"
    tabindex="-1"
    class="answer"
    class.fails={not @excluded.is_empty()}
    role="status"
  >
    if @excluded.is_empty() { <MountIt/> } else { <Closest names={list_names(@excluded)}/> }
  </section>
}

// A button that goes when it's pressed calls this, or the keyboard would lose its place.
pub fn focus_answer() { Window.focus("answer") }

// The setting passes, whether it's the team's choice or the page's own pick.
view MountIt() {
  live settings = state.plan.mount.settings()
  live passing = @settings.count(setting => passes(state.plan, setting))

  <Icon name={icons.circle_check}/>
  <div>
    <h2>"Mount it {describe_setting(state.answer, state.unit)}"</h2>
    <p>
      "Everyone listed can see and touch the whole screen without glare at "
      "{@passing} of the mount's {@settings.size.with_noun("setting", "settings")}."
      if state.is_answer_chosen {
        " You chose this one."
      } else if @passing > 1 {
        " This one has the most room to spare."
      }
    </p>
    <Choice/>
  </div>
}

view Closest(names: Str) {
  live troubles = list_troubles(Kiosk(state.plan, state.answer), state.plan.travelers, state.unit)

  <Icon name={icons.triangle_alert}/>
  <div>
    <h2>"No setting on this mount suits everyone"</h2>
    <p>
      "The closest is {describe_setting(state.answer, state.unit)}. "
      <strong>"It leaves out {names}."</strong>
    </p>
    <ul>
      for i, trouble in @troubles key i { <li>{trouble}</li> }
    </ul>
    <Choice/>
  </div>
}

// When the button goes, the focus stays in the answer.
view Choice() {
  choice = state.plan.choice else return

  if not state.is_answer_chosen {
    <p class="unused">
      <strong>{describe_unused_choice(state.plan, choice, state.unit)}</strong>
      " It's kept, and will be the answer if it works again."
    </p>
  }
  <button class="screen-only" on.click={state.clear_choice()}>"Clear our choice"</button>
}
