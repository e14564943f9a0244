import ./fixtures { at, likely_plan, sam, simple, tia }
import ./plan { Mount }
import ./units { cm, degree }
import ./verdict { passes }

fn ratings(plan: Plan) -> List<Rating> { plan.mount.settings().map(it => rate(plan, it)) }

test "the suggestion is the passing setting with the most to spare" {
  plan = Plan { ..simple, mount: Mount { holes: [120 * cm], stops: [20 * degree, 0, 17 * degree] } }
  expect ratings(plan).map(it => it.left_out) == [0, 1, 0]
  expect suggest(plan) == at(120, 17)
}

test "a setting between the holes isn't suggested, even if it's the only kind that passes" {
  plan = Plan { ..simple, mount: Mount { holes: [100 * cm, 140 * cm], stops: [17 * degree] } }
  expect passes(plan, at(120, 17))
  expect suggest(plan) == at(100, 17)
}

test "the closest leaves out the fewest people, and then misses by the least" {
  // At 120 cm Tia is 8.4° past the limit, and at 140 cm Sam is 7.1 cm short.
  plan = Plan { ..simple, mount: Mount { holes: [120 * cm, 140 * cm], stops: [0] } }
  expect ratings(plan).map(it => it.tightest) == [-840, -709]
  expect left_out(plan, suggest(plan)) == [sam]

  crowd = Plan { ..plan, travelers: [sam, sam, tia] }
  expect left_out(crowd, suggest(crowd)) == [tia]
}

test "a setting has room to spare just when it passes" (seed: u64) {
  plan = likely_plan(seed)
  for setting in plan.mount.settings() {
    expect (rate(plan, setting).tightest >= 0) == passes(plan, setting)
  }
}
