// The list of travelers, with their fields.
import icons { Icon }
import widgets/menus
import ../plan { Traveler }
import ../roster { Build, add_traveler, rename_traveler }
import ../state
import ../state/saved
import ./colors { color_of }
import ./fields { AmountField }

pub view TravelerForm() {
  live travelers = state.plan.travelers

  <div class="stack" tabindex="-1">
    // The rows start over when one goes, so that a refused entry can't pass to the next person.
    for i, traveler in @travelers key i {
      <TravelerFields key={@travelers.size} index={i} traveler={traveler}/>
    }
  </div>
  <menus.Menu disabled={@travelers.size == plan.max_travelers}>
    view label() { <Icon name={icons.plus}/> "Add a traveler" }
    for build in Build.all {
      <menus.MenuItem on.click={saved.change(it => add_traveler(edit it, build))}>
        {build.title}
      </menus.MenuItem>
    }
  </menus.Menu>
  <fieldset class="fields">
    <legend>"Everyone"</legend>
    <AmountField
      label="Shoulder drop"
      amount={state.plan.shoulder_drop}
      unit={state.unit}
      limits={plan.drop_limits}
      on.enter={saved.change(it => it.shoulder_drop = value)}
    />
    <small>
      "The shoulder is this far below the eyes. Reach is from there to the fingertip, with any lean. "
      "The gap is from the front of the kiosk back to the shoulder."
    </small>
  </fieldset>
}

view TravelerFields(index: Int, traveler: Traveler) {
  <fieldset class="fields traveler person-{color_of(index)}" aria-label={traveler.name}>
    <Identity index={index} traveler={traveler}/>
    <AmountField
      label="Eye height"
      amount={traveler.eye_height}
      unit={state.unit}
      limits={plan.eye_limits}
      on.enter={saved.change(it => it.travelers[index].eye_height = value)}
    />
    <AmountField
      label="Reach"
      amount={traveler.reach}
      unit={state.unit}
      limits={plan.reach_limits}
      on.enter={saved.change(it => it.travelers[index].reach = value)}
    />
    <AmountField
      label="Gap"
      amount={traveler.gap}
      unit={state.unit}
      limits={plan.gap_limits}
      on.enter={saved.change(it => it.travelers[index].gap = value)}
    />
    if traveler.is_seated_at_standing_height() {
      <p class="alert warning whole-row" role="alert">
        "This looks like a standing height. Enter their eye height when seated."
      </p>
    }
  </fieldset>
}

view Identity(index: Int, traveler: Traveler) {
  <div class="whole-row identity">
    <input
      aria-label="Name"
      maxlength="24"
      autocomplete="off"
      value={traveler.name}
      on.change={saved.change(it => rename_traveler(edit it, index, value))}
    />
    <select
      aria-label="Posture"
      value={traveler.posture}
      on.change={saved.change(it => it.travelers[index].posture = value)}
    >
      <option value="standing">"Standing"</option>
      <option value="seated">"Seated"</option>
    </select>
    <button
      class="ghost icon screen-only"
      aria-label="Remove {traveler.name}"
      disabled={state.plan.travelers.size == 1}
      on.click={saved.change(it => _ = it.travelers.remove(index))}
    >
      <Icon name={icons.x}/>
    </button>
  </div>
}
