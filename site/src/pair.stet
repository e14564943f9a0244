// Finds two of the mount's settings that suit everyone between them.
import ./kiosk { Kiosk }
import ./plan { Plan, Setting }
import ./suggestion { tightest_for }

// At equal heights, `lower` is the less tilted.
pub data Pair { lower: Setting, upper: Setting }

// The page tells them apart by these letters.
pub fn Pair.lettered(self) -> List<(Text, Setting)> { [("A", @lower), ("B", @upper)] }

pub fn find_pair(plan: Plan) -> Pair? {
  settings = plan.mount.settings()
  (first, second) = try best_two(settings.map(setting => margins_at(plan, setting)))
  (a, b) = (settings[first], settings[second])
  if (a.height, a.tilt) < (b.height, b.tilt) {
    Pair { lower: a, upper: b }
  } else {
    Pair { lower: b, upper: a }
  }
}

// Each traveler's tightest margin, which is negative if they're left out.
type Margins = List<Int>

fn margins_at(plan: Plan, setting: Setting) -> Margins {
  kiosk = Kiosk(plan, setting)
  plan.travelers.map(traveler => tightest_for(kiosk, traveler))
}

// The positions of the two that are best for the worst-off traveler, then for the next, and so on.
// A later pair has to do better, so a tie goes to the earliest.
fn best_two(rows: [Margins]) -> (Int, Int)? {
  var best: (Int, Int)? = none, best_ranking = List<Int>(), floor = 0
  for first, a in rows {
    for second in first + 1..rows.size {
      // There may be six million pairs, and this rules out most of them without a sort.
      if not gives_everyone(a, rows[second], floor) { continue }
      ranking = List.filled_by(a.size, i => max(a[i], rows[second][i])).sorted()
      if best is none or ranking > best_ranking {
        (best, best_ranking, floor) = (some((first, second)), ranking, ranking[0])
      }
    }
  }

  best
}

fn gives_everyone(a: [Int], b: [Int], least: Int) -> Bool {
  for i in 0..a.size {
    if a[i] < least and b[i] < least { return false }
  }

  true
}
