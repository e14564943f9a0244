// Finds two of the mount's settings that suit everyone between them.
import ./kiosk { Kiosk }
import ./plan { Plan, Setting, Traveler }
import ./suggestion { tightest_for }

// At equal heights, `lower` is the less tilted.
pub data Pair { lower: Setting, upper: Setting }

// The page tells them apart by these letters.
pub fn Pair.lettered(self) -> List<(Text, Setting)> { [("A", @lower), ("B", @upper)] }

// By the claims of `tightest_for`, this is so just when the traveler can use the kiosk.
spec fn has_no_miss(plan: Plan, setting: Setting, traveler: Traveler) -> Bool {
  opaque

  Kiosk(plan, setting) returns _
    and tightest_for(Kiosk(plan, setting), traveler) returns _
    and tightest_for(Kiosk(plan, setting), traveler) >= 0
}

spec fn serve_everyone(plan: Plan, a: Setting, b: Setting) -> Bool {
  opaque

  every it in plan.travelers { has_no_miss(plan, a, it) or has_no_miss(plan, b, it) }
}

pub fn find_pair(plan: Plan) -> Pair? {
  // Both are on the mount, and every traveler can use at least one.
  claim if result is some(pair) {
    plan.mount.offers(pair.lower)
      and plan.mount.offers(pair.upper)
      and serve_everyone(plan, pair.lower, pair.upper)
      and (pair.lower.height, pair.lower.tilt) < (pair.upper.height, pair.upper.tilt)
  }

  // If any two would do, a pair is given.
  spec all = plan.mount.settings()
  claim if result is none {
    every j in 0..all.size {
      every i in 0..j { not serve_everyone(plan, all[i], all[j]) }
    }
  }

  settings = plan.mount.settings()
  rows = settings.map(setting => margins_at(plan, setting))
  prove every j in 0..rows.size {
    every i in 0..j {
      is_cover(rows, i, j) == serve_everyone(plan, settings[i], settings[j])
    }
  }

  (first, second) = try best_two(rows)
  (a, b) = (settings[first], settings[second])
  if (a.height, a.tilt) < (b.height, b.tilt) {
    Pair { lower: a, upper: b }
  } else {
    Pair { lower: b, upper: a }
  }
}

// Each traveler's tightest margin, which is negative if they're left out.
type Margins = List<Int>

fn margins_at(plan: Plan, setting: Setting) -> Margins {
  claim result.size == plan.travelers.size
  claim every i, it in plan.travelers { (result[i] >= 0) == has_no_miss(plan, setting, it) }

  kiosk = Kiosk(plan, setting)
  plan.travelers.map(traveler => tightest_for(kiosk, traveler))
}

spec fn is_cover(rows: [Margins], first: Int, second: Int) -> Bool {
  0 <= first < second < rows.size
    and rows[first].size == rows[second].size
    and every i in 0..rows[first].size { rows[first][i] >= 0 or rows[second][i] >= 0 }
}

// The positions of the two that are best for the worst-off traveler, then for the next, and so on.
// A later pair has to do better, so a tie goes to the earliest.
fn best_two(rows: [Margins]) -> (Int, Int)? {
  claim if result is some((i, j)) { is_cover(rows, i, j) }
  claim if result is none {
    every j in 0..rows.size {
      every i in 0..j { not is_cover(rows, i, j) }
    }
  }

  var best: (Int, Int)? = none, best_ranking = List<Int>(), floor = 0
  for first, a in rows {
    // Until a pair is found, `floor` rules out just those that leave someone out.
    invariant floor >= 0 and if best is some((i, j)) { is_cover(rows, i, j) } else { floor == 0 }
    invariant best is not none or every i in 0..first {
      every j in 0..rows.size { not is_cover(rows, i, j) }
    }

    for second in first + 1..rows.size {
      // There may be six million pairs, and this rules out most of them without a sort.
      if not gives_everyone(a, rows[second], floor) { continue }
      ranking = List.filled_by(a.size, i => max(a[i], rows[second][i])).sorted()
      if best is none or ranking > best_ranking {
        (best, best_ranking, floor) = (some((first, second)), ranking, ranking[0])
      }
    }
  }

  best
}

fn gives_everyone(a: [Int], b: [Int], least: Int) -> Bool {
  require a.size == b.size

  claim result == every i in 0..a.size { a[i] >= least or b[i] >= least }

  for i in 0..a.size {
    if a[i] < least and b[i] < least { return false }
  }

  true
}
