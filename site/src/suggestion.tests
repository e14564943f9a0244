import ./examples { Example }
import ./fixtures { at, likely_plan, sam, simple, tia, wide_plan }
import ./plan { Mount, Traveler, max_travelers }
import ./ray_tracer { trace_margin, undecided }
import ./units { cm, degree }
import ./verdict { passes }
import ./wording { list_names }

fn ratings(plan: Plan) -> List<Rating> { plan.mount.settings().map(it => rate(plan, it)) }

test "the suggestion is the passing setting with the most to spare" {
  plan = Plan { ..simple, mount: Mount { holes: [120 * cm], stops: [20 * degree, 0, 17 * degree] } }
  expect ratings(plan).map(it => it.left_out) == [0, 1, 0]
  expect suggest(plan) == at(120, 17)
}

test "a setting between the holes isn't suggested, even if it's the only kind that passes" {
  plan = Plan { ..simple, mount: Mount { holes: [100 * cm, 140 * cm], stops: [17 * degree] } }
  expect passes(plan, at(120, 17))
  expect suggest(plan) == at(100, 17)
}

test "the closest leaves out the fewest people, and then misses by the least" {
  // At 120 cm Tia is 8.4° past the limit, and at 140 cm Sam is 7.1 cm short.
  plan = Plan { ..simple, mount: Mount { holes: [120 * cm, 140 * cm], stops: [0] } }
  expect ratings(plan).map(it => it.tightest) == [-840, -709]
  expect left_out(plan, suggest(plan)) == [sam]

  crowd = Plan { ..plan, travelers: [sam, sam, tia] }
  expect left_out(crowd, suggest(crowd)) == [tia]
}

test "a setting has room to spare just when it passes" (seed: u64) {
  plan = likely_plan(seed)
  for setting in plan.mount.settings() {
    expect (rate(plan, setting).tightest >= 0) == passes(plan, setting)
  }
}

test "any one of twelve travelers can decide between settings that pass" {
  plan = Plan { ..simple, mount: Mount { holes: [120 * cm], stops: [20 * degree, 17 * degree] } }
  var crowd = Plan { ..plan, travelers: List.filled(max_travelers, tia) }
  expect suggest(crowd) == at(120, 20)

  // Tia sees it better at 20°, but there Sam is close to the glare.
  crowd.travelers[each(0..max_travelers)] = sam
  expect ratings(crowd).map(it => it.left_out) == [0, 0] and suggest(crowd) == at(120, 17)
}

test "any one of twelve travelers can decide which setting is the closest" {
  // Their shoulder is 100 cm up, so they're 27.1 cm short at 140 cm, and 30.9 cm short at 145 cm.
  short = Traveler { ..sam, reach: 40 * cm }
  plan = Plan { ..simple, mount: Mount { holes: [145 * cm, 140 * cm], stops: [0] } }
  var crowd = Plan { ..plan, travelers: List.filled(max_travelers, tia) }
  expect suggest(crowd) == at(145, 0)
  crowd.travelers[each(0..max_travelers)] = short
  expect ratings(crowd).map(it => it.tightest) == [-3089, -2709]
  expect suggest(crowd) == at(140, 0) and left_out(crowd, suggest(crowd)) == [short]
}

test "a tie goes to the hole that's listed first" {
  // The holes are as far below the shoulder as above it, and reach is what's tightest at both.
  holes = each([135 * cm, 145 * cm], [145 * cm, 135 * cm])
  plan = Plan {
    ..simple,
    mount: Mount { holes: holes.map(it => it), stops: [0] },
    travelers: [Traveler { ..tia, reach: 48 * cm }],
    view_limit: 60 * degree,
  }

  expect ratings(plan).map(it => it.tightest) == [83, 83] and suggest(plan).height == holes[0]
}

// The best and the worst that a setting may be, allowing for rounding.
data Traced {
  surely_out: Int = 0,
  maybe_out: Int = 0,
  least_spare: F64 = undecided,
  most_spare: F64 = undecided,
}

fn trace_setting(plan: Plan, setting: Setting) -> Traced {
  var traced = Traced {}
  for traveler in plan.travelers {
    margins = Need.all.map(need => trace_margin(plan, setting, traveler, need))
    if margins.any(it => it.is_surely_missed()) { traced.surely_out += 1 }
    if not margins.all(it => it.is_surely_met()) { traced.maybe_out += 1 }
    for margin in margins {
      traced.least_spare = min(traced.least_spare, (margin.spare else undecided) - margin.slack)
      traced.most_spare = min(traced.most_spare, (margin.spare else undecided) + margin.slack)
    }
  }

  traced
}

test "the ray tracer finds no better setting than the suggestion" (seed: u64) {
  for plan in [likely_plan(seed, most_travelers: max_travelers), wide_plan(seed)] {
    suggested = suggest(plan)
    best = trace_setting(plan, suggested)
    expect best.surely_out <= left_out(plan, suggested).size <= best.maybe_out
    for height in plan.mount.holes {
      for tilt in plan.mount.stops {
        other = trace_setting(plan, Setting { height, tilt })
        expect best.surely_out <= other.maybe_out
        if best.surely_out == other.maybe_out { expect best.most_spare >= other.least_spare }
      }
    }
  }
}

test "the examples' answers" {
  expect Example.all.map(it => suggest(it.plan()))
    == [at(105, 20), at(95, 30), at(115, 10), at(120, 10)]
  names = Example.all.map(it => list_names(left_out(it.plan(), suggest(it.plan()))))
  expect names == ["", "Jonas", "Maya", ""]
}

test "posture changes no answer" (seed: u64) {
  plan = likely_plan(seed)
  seated = Plan { ..plan, travelers: plan.travelers.map(it => Traveler { ..it, posture: :seated }) }
  expect ratings(seated) == ratings(plan)
}
