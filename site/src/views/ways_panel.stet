// What would suit everyone, when none of the mount's settings does.
import ../remedy { Part, Remedy, with_figure }
import ../state
import ../ways { Ways }
import ../wording { describe_setting, describe_tightest, describe_tried, name_of_figure }

pub view WaysPanel() {
  if state.has_passing_setting { return }

  <section class="panel ways">
    <header>
      <h2>"Ways to suit everyone"</h2>
      <p class="muted" role="status">{summary(state.ways)}</p>
    </header>
    <ol>
      if state.ways is some(ways) {
        for part in Part.all { <OneChange ways={ways} part={part}/> }
      }
    </ol>
  </section>
}

fn summary(ways: Ways?) -> Text {
  if ways is none { "Working them out…" } else { "" }
}

table title(part: Part) -> Str {
  :shelf      => "A shallower shelf"
  :touch_area => "A shorter touch area"
  :light      => "The light moved"
}

view OneChange(ways: Ways, part: Part) {
  <li class="way-{part.name}">
    <h3>{title(part)}</h3>
    match ways.remedies.get(part) {
      some(remedy) => <Offer ways={ways} part={part} remedy={remedy}/>
      none => <p class="muted">{describe_tried(ways.plan, part, ways.unit)}</p>
    }
  </li>
}

view Offer(ways: Ways, part: Part, remedy: Remedy) {
  live changed = with_figure(ways.plan, part, remedy.figure)

  <p>
    "Change its {name_of_figure(part)} from {ways.unit.show(part.figure_in(ways.plan))} to "
    <strong>{ways.unit.show(remedy.figure)}</strong>
    ", and mount the screen {describe_setting(remedy.setting, ways.unit)}."
  </p>
  <p class="muted">"Tightest margin: {describe_tightest(@changed, remedy.setting, ways.unit)}."</p>

  // The button goes with the ways, so the answer takes the focus.
  <button
    class="screen-only"
    aria-label="Apply: {title(part)}"
    on.click={
      Window.focus("answer")
      state.apply_remedy(part)
    }
  >
    "Apply"
  </button>
}
