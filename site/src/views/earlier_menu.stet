// The menu of plans that others were opened over.
import icons { Icon }
import locale
import widgets/dialog
import widgets/menus
import ../earlier { Earlier }
import ../state
import ../state/earlier_plans
import ../wording { describe_plan }

pub view EarlierMenu() {
  <menus.Menu>
    view label() { "Earlier plans" <Icon name={icons.chevron_down}/> }
    for i, earlier in reverse earlier_plans.oldest_first key i {
      <div class="earlier" role="group">
        <menus.MenuItem on.click={state.open(earlier.plan.value)}>
          <div class="title">
            <span>"Plan {i + 1}: {describe_plan(earlier.plan.value, state.unit)}"</span>
            if earlier.set_aside_at is some(moment) {
              <small class="muted">{describe_date(moment)}</small>
            }
          </div>
        </menus.MenuItem>
        <menus.MenuItem aria-label="Remove plan {i + 1}" on.click={ask_to_remove(i + 1, earlier)}>
          <Icon name={icons.trash_2}/>
        </menus.MenuItem>
      </div>
    }
  </menus.Menu>
}

// It has the seconds, since several plans can be set aside in a minute.
fn describe_date(moment: Moment) -> Text {
  "Set aside {locale.date_time(moment, time_style: :medium)}"
}

action ask_to_remove(number: Int, earlier: Earlier) {
  skip if running

  date = earlier.set_aside_at.map(it => " {describe_date(it)}.") else ""
  if await dialog.confirm(
    "Remove plan {number}?",
    detail: "{describe_plan(earlier.plan.value, state.unit)}.{date} This can't be undone.",
    accept: "Remove",
    is_destructive: true,
  ) {
    earlier_plans.forget(earlier.plan.value)
  }
}
