// The search for ways to suit everyone, and applying one that it found.
import worker
import ../remedy { Part, with_figure }
import ../state
import ../ways { Ways, find_ways }
import ./light_drag
import ./saved
import ./trial

var last_found: Ways? = none

// It's none while they're being looked for, so that old ones can't be shown or applied.
pub live ways: Ways? = match @last_found {
  some(found) if found.plan == state.plan and found.unit == state.unit and not light_drag.is_held =>
    found
  else => none
}

// A large plan takes seconds, so this is done on another core if the page can start a worker.
task look_for_ways {
  run while not state.has_passing_setting and not light_drag.is_held and @ways is none
  restart on state.plan, state.unit

  // A worker that's stopped can stay busy for a while, so quick edits mustn't each start one.
  await sleep(200ms)
  (asked, asked_unit) = (copy state.plan, state.unit)
  found = await worker.run(() => find_ways(asked, asked_unit))
  @last_found = found else find_ways(asked, asked_unit)
}

pub fn apply_remedy(part: Part) {
  remedy = @ways?.remedies.get(part) else return
  saved.write_edited(with_figure(state.plan, part, remedy.figure))
  trial.end()
}
