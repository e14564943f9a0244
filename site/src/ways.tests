import ./examples { Example }
import ./fixtures { hall, wide_plan }
import ./plan { Mount, Traveler, max_stops }
import ./remedy { with_figure }
import ./suggestion { suggest }
import ./units { cm, degree }
import ./verdict { left_out, passes }

fn expect_all_work(ways: Ways) {
  for part, remedy in ways.remedies {
    changed = with_figure(ways.plan, part, remedy.figure)
    expect suggest(changed) == remedy.setting and passes(changed, remedy.setting)
  }

  pair = ways.pair else return
  expect ways.plan.mount.offers(pair.lower) and ways.plan.mount.offers(pair.upper)
  expect not left_out(ways.plan, pair.lower).any(it => left_out(ways.plan, pair.upper).has(it))
}

test "the largest plan has ways, and they work" {
  set_time_limit(120s)
  others = List.filled_by(9, i => Traveler { ..hall.travelers[1], eye_height: (140 + i) * cm })
  plan = Plan {
    ..Example.bag_shelf.plan(),
    mount: Mount {
      holes: List.filled_by(max_stops, i => (80 + i) * cm),
      stops: List.filled_by(max_stops, i => i * degree),
    },
    travelers: others + hall.travelers,
  }

  ways = find_ways(plan, :centimeters)
  expect ways.remedies.keys() == [Part.shelf] and ways.pair is not none
  expect_all_work(ways)
}

test "a plan from anywhere in the limits can be searched, in either unit" (seed: u64) {
  expect_all_work(find_ways(wide_plan(seed), each(Unit.centimeters, Unit.inches)))
}
