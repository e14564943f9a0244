import ./examples { Example }
import ./findings { examine }
import ./fixtures {
  at, far_light, hall, likely_plan, narrow_view, near_light, sam, simple, tia, too_high,
}
import ./plan { Mount, Traveler, max_travelers }
import ./ray_tracer { trace_margin }
import ./units { cm, degree }
import ./verdict { Need, left_out }

fn pair(lower: Setting, upper: Setting) -> Pair? { Pair { lower, upper } }

test "the best two settings, if any two suit everyone" {
  expect find_pair(Example.bag_shelf.plan()) == pair(at(95, 0), at(125, 10))
  expect find_pair(Example.coarse_mount.plan()) == pair(at(95, 15), at(125, 15))
  expect find_pair(far_light) == pair(at(105, 0), at(120, 20))
  expect find_pair(narrow_view) == pair(at(95, 0), at(125, 20))
  expect find_pair(near_light) is none and find_pair(too_high) is none
}

test "the lower comes first, or the less tilted, however they're listed" {
  high_first = Mount { holes: [140 * cm, 120 * cm], stops: [0] }
  expect find_pair(Plan { ..simple, mount: high_first }) == pair(at(120, 0), at(140, 0))
  tilted_first = Mount { holes: [120 * cm], stops: [30 * degree, 0] }
  expect find_pair(Plan { ..simple, mount: tilted_first }) == pair(at(120, 0), at(120, 30))
}

test "the worst-off traveler counts first, and then the next" {
  expect best_two([[90, -1], [-1, 2], [3, -1], [-1, 3]]) == (0, 3)
  expect best_two([[1, -1, -1], [-1, 5, 90], [-1, 6, 6], [-1, 7, 5]]) == (0, 2)
  expect best_two([[1, -1, -1], [-1, 5, 7], [-1, 8, 5]]) == (0, 2)
}

test "nothing to spare is enough, and the least miss isn't" {
  expect best_two([[0, -1], [-1, 0]]) == (0, 1)
  expect best_two([[9, -1, -1], [-1, 9, -1], [-1, -1, 9]]) is none
}

test "a tie goes to the pair with the earliest setting, and then to its earliest partner" {
  expect best_two([[1, 1, -1], [1, -1, 2], [-1, 1, 2], [-1, -1, 2], [-1, -1, 2]]) == (0, 1)
  expect best_two([[1, 1, -1, -1], [1, -1, 1, -1], [-1, 1, -1, 1], [-1, -1, 1, 1], [-1, -1, 1, 1]])
    == (0, 3)
}

test "tied holes are taken as they're listed, and not by height" {
  // Tia's shoulder is midway between the two high holes, and Sam can only use the low one.
  high = each([135 * cm, 145 * cm], [145 * cm, 135 * cm])
  plan = Plan {
    ..simple,
    mount: Mount { holes: [high[0], 100 * cm, high[1]], stops: [0] },
    travelers: [sam, Traveler { ..tia, reach: 48 * cm }],
    view_limit: 60 * degree,
  }

  expect find_pair(plan) == pair(at(100, 0), Setting { height: high[0], tilt: 0 })
}

// The ticket's rule, with no shortcut.
fn model_pair(plan: Plan) -> Pair? {
  settings =
    plan.mount.holes.flat_map(height => plan.mount.stops.map(tilt => Setting { height, tilt }))
  var candidates = List<(List<Int>, List<Setting>)>()
  for i, a in settings {
    for b in settings[i + 1..] {
      if a == b or left_out(plan, a).any(it => left_out(plan, b).has(it)) { continue }
      spares = plan.travelers.map(it => max(least_spare(plan, a, it), least_spare(plan, b, it)))
      candidates.push((spares.sorted(), [a, b]))
    }
  }

  best = try candidates.map(it => it.0).max()
  both = (try candidates.first_where(it => it.0 == best)).1.sorted_by(it => (it.height, it.tilt))
  pair(both[0], both[1])
}

fn least_spare(plan: Plan, setting: Setting, traveler: Traveler) -> Int {
  spares = Need.all.filter_map(need => examine(Kiosk(plan, setting), traveler, need).spare)
  spares.min() else panic("reach has a margin")
}

test "the pair is the one that a plain search finds, and the ray tracer agrees that it works" {
  set_time_limit(120s)
  seed = u64(each(0..60))
  drawn = likely_plan(seed, most_travelers: each(4, max_travelers))
  plan = if seed % 3 == 0 { Plan { ..hall, travelers: drawn.travelers } } else { drawn }
  expect find_pair(plan) == model_pair(plan)
  found = find_pair(plan) else return
  for traveler in plan.travelers {
    expect [found.lower, found.upper].any(setting => {
      not Need.all.any(need => trace_margin(plan, setting, traveler, need).is_surely_missed())
    })
  }
}
