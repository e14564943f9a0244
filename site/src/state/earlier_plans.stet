// Saves the plans that others were opened over. Undo can't be left to keep them, since it only
// lasts until its tab is closed or reloaded.
import storage
import ../earlier { Earlier, add_earlier, remove_earlier }
import ../examples { Example }
import ../plan { Plan }

live slot = storage.slot("earlier_plans", List<Earlier>())

pub live oldest_first = @slot.value

// An example that hasn't been changed is already in a menu.
pub fn set_aside(earlier: Plan) {
  if Example.all.any(example => example.plan() == earlier) { return }
  now = Clock.now()
  @slot.change(all => add_earlier(edit all, earlier, now))
}

pub fn forget(earlier: Plan) { @slot.change(all => remove_earlier(edit all, earlier)) }
