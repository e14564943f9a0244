import json
import ./examples { Example }
import ./fixtures { at, far_light, hall, likely_plan, wide_plan }
import ./ray_tracer { trace_margin }
import ./roster { read_plan }
import ./verdict { Need }

test "a choice is the answer only if it's on the mount and passes" {
  expect answer_for(with_choice(hall, at(110, 20))) == at(110, 20)

  // The first is between two holes, and the second between two tilt stops.
  for between in [at(107, 20), at(110, 16)] {
    expect passes(hall, between) and answer_for(with_choice(hall, between)) == at(105, 20)
  }

  expect answer_for(with_choice(hall, at(130, 20))) == at(105, 20)
}

test "if no setting passes, the answer is the closest, whatever was chosen" {
  for setting in far_light.mount.settings() {
    expect answer_for(with_choice(far_light, setting)) == suggest(far_light)
  }
}

test "the examples have no choice" { expect Example.all.all(it => it.plan().choice is none) }

test "the ray tracer agrees about which choices are the answer" (seed: u64) {
  for plan in [likely_plan(seed), wide_plan(seed)] {
    suggested = suggest(plan)
    expect answer_for(plan) == suggested
    for setting in plan.mount.settings() {
      answer = answer_for(with_choice(plan, setting))
      margins = plan.travelers.flat_map(traveler => {
        Need.all.map(need => trace_margin(plan, setting, traveler, need))
      })

      if margins.all(it => it.is_surely_met()) { expect answer == setting }
      if margins.any(it => it.is_surely_missed()) { expect answer == suggested }
    }
  }
}

test "a link has the same choice and the same answer" (seed: u64) {
  plan = likely_plan(seed)
  for setting in plan.mount.settings() + [at(107, 20)] {
    sent = with_choice(plan, setting)
    received = read_plan(json.encode(sent)) else panic("a plan reads back")
    expect received == sent and answer_for(received) == answer_for(sent)
  }
}

test "a choice that's outside the limits is refused, like any other figure" {
  text = json.encode(with_choice(hall, at(111, 20)))
  expect read_plan(text) is not none and read_plan(text.replace("11100", "22001")) is none
}
