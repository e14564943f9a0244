// What would suit everyone, when none of the mount's settings does.
import ../kiosk { Kiosk }
import ../plan { Setting }
import ../remedy { Part, Remedy, with_figure }
import ../state
import ../state/light_drag
import ../state/trial
import ../state/ways_search
import ../verdict { suits }
import ../ways { Ways }
import ../wording {
  describe_old_figure, describe_setting, describe_tightest, describe_tried, list_names,
  name_of_figure,
}
import ./answer { focus_answer }

pub view WaysPanel() {
  if not light_drag.has_room_for_ways { return }

  // It takes the focus if the ways go from under it.
  <section tabindex="-1" class="panel ways" class.unneeded={state.has_passing_setting}>
    <header>
      <h2>"Ways to suit everyone"</h2>
      <p class="muted" role="status">{summary(ways_search.ways, light_drag.is_held)}</p>
    </header>
    <ol class.waiting={ways_search.ways is none}>
      if ways_search.ways is some(ways) {
        for part in Part.all { <OneChange ways={ways} part={part}/> }
        <TwoKiosks ways={ways}/>
      }
    </ol>
  </section>
}

fn summary(ways: Ways?, is_light_held: Bool) -> Text {
  if is_light_held { return "Let go of the light to see them." }
  found = ways else return "Working them out…"
  helping = found.remedies.size + (if found.pair is none { 0 } else { 1 })
  [
    "None of the four ways helps.",
    "One of the four ways helps.",
    "Two of the four ways help.",
    "Three of the four ways help.",
    "Each of the four ways helps.",
  ][helping]
}

table title(part: Part) -> Str {
  :shelf      => "A shallower shelf"
  :touch_area => "A shorter touch area"
  :light      => "The light moved"
}

view OneChange(ways: Ways, part: Part) {
  <li class="way-{part.name}">
    <h3>{title(part)}</h3>
    match ways.remedies.get(part) {
      some(remedy) => <Offer ways={ways} part={part} remedy={remedy}/>
      none => <p class="muted">{describe_tried(ways.plan, part, ways.unit)}</p>
    }
  </li>
}

view Offer(ways: Ways, part: Part, remedy: Remedy) {
  live changed = with_figure(ways.plan, part, remedy.figure)
  live old_figure = describe_old_figure(part.figure_in(ways.plan), remedy.figure, ways.unit)

  <p>
    "Change its {name_of_figure(part)} from {@old_figure} to "
    <strong>{ways.unit.show(remedy.figure)}</strong>
    ", and mount the screen {describe_setting(remedy.setting, ways.unit)}."
  </p>
  <p class="muted">"Tightest margin: {describe_tightest(@changed, remedy.setting, ways.unit)}."</p>

  <button
    class="screen-only"
    aria-label="Apply: {title(part)}"
    on.click={
      focus_answer()
      ways_search.apply_remedy(part)
    }
  >
    "Apply"
  </button>
}

view TwoKiosks(ways: Ways) {
  <li class="way-pair">
    <h3>"Two kiosks"</h3>
    match ways.pair {
      some(pair) => {
        for (letter, setting) in pair.lettered() key letter {
          <OneKiosk ways={ways} letter={letter} setting={setting}/>
        }
      }
      none => <p class="muted">"No two of the mount's settings suit everyone between them."</p>
    }
  </li>
}

view OneKiosk(ways: Ways, letter: Str, setting: Setting) {
  live kiosk = Kiosk(ways.plan, setting)
  live suited = ways.plan.travelers.filter(traveler => suits(@kiosk, traveler))

  <div class="kiosk">
    <p>
      <strong>"{letter}: "</strong>
      "{describe_setting(setting, ways.unit)}, for {list_names(@suited)}."
    </p>
    // On a phone, the side view is out of sight from here.
    <button
      class="screen-only"
      aria-label="Try kiosk {letter}"
      aria-pressed={trial.shown == setting}
      on.click={
        trial.try_setting(setting)
        Window.scroll_into_view("side-view")
      }
    >
      "Try"
    </button>
  </div>
}
