// Chooses among the settings that the mount offers.
import ./findings { examine }
import ./kiosk { Kiosk }
import ./plan { Plan, Setting, Traveler }
import ./verdict { Need, can_use, left_out, verdict_is_exact }

// The passing setting with the most to spare, or the closest one if none passes.
pub fn suggest(plan: Plan) -> Setting {
  claim plan.mount.holes.has(result.height) and plan.mount.stops.has(result.tilt)
  claim every other in plan.mount.settings() { not rate(plan, other).beats(rate(plan, result)) }
  claim every other in plan.mount.settings() {
    left_out(plan, result).size <= left_out(plan, other).size
  }

  // Nobody is left out when the mount has a setting that would suit them all.
  claim every other in plan.mount.settings() {
    if left_out(plan, other).is_empty() { left_out(plan, result).is_empty() }
  }

  // No setting that leaves out as few people gives them more room, or misses by less.
  claim every other in plan.mount.settings() {
    if left_out(plan, other).size == left_out(plan, result).size {
      tightest(plan, other) <= tightest(plan, result)
    }
  }

  settings = plan.mount.settings()
  var best = settings[0], best_rating = rate(plan, best)
  for i, setting in settings {
    // None of the settings that have been tried so far is better than `best`.
    invariant settings.has(best) and best_rating == rate(plan, best)
    invariant every other in settings[..i] { not rate(plan, other).beats(best_rating) }
    invariant every other in settings[..i] { best_rating.left_out <= left_out(plan, other).size }
    invariant every other in settings[..i] {
      if left_out(plan, other).size == best_rating.left_out {
        tightest(plan, other) <= best_rating.tightest
      }
    }

    // These follow from the first, but a fresh search doesn't always see that.
    invariant best_rating.left_out == left_out(plan, best).size
    invariant best_rating.tightest == tightest(plan, best)

    rating = rate(plan, setting)
    if rating.beats(best_rating) { (best, best_rating) = (setting, rating) }
  }

  best
}

// `tightest` is the least that anyone has to spare on any need, where a centimeter counts the same
// as a degree. It's negative if someone is left out.
data Rating { left_out: Size, tightest: Int }

fn Rating.beats(self, other: Rating) -> Bool {
  @left_out < other.left_out or (@left_out == other.left_out and @tightest > other.tightest)
}

fn rate(plan: Plan, setting: Setting) -> Rating {
  claim result.left_out == left_out(plan, setting).size
  claim result.tightest == tightest(plan, setting)

  Rating { left_out: left_out(plan, setting).size, tightest: tightest(plan, setting) }
}

fn tightest(plan: Plan, setting: Setting) -> Int {
  // Nobody has less to spare than this, and somebody has just this much.
  claim every traveler in plan.travelers {
    every need: Need {
      if examine(Kiosk(plan, setting), traveler, need).spare is some(spare) { result <= spare }
    }
  }

  claim any traveler in plan.travelers {
    any need: Need {
      examine(Kiosk(plan, setting), traveler, need).spare == result
    }
  }

  kiosk = Kiosk(plan, setting)
  plan.travelers.map(it => tightest_for(kiosk, it)).min() else panic("a plan has a traveler")
}

pub fn tightest_for(kiosk: Kiosk, traveler: Traveler) -> Int {
  claim every need: Need {
    if examine(kiosk, traveler, need).spare is some(spare) { result <= spare }
  }

  claim any need: Need { examine(kiosk, traveler, need).spare == result }
  claim (result >= 0) == can_use(kiosk, traveler)

  proof verdict_is_exact(kiosk, traveler)
  var least: Int? = none
  for i, need in Need.all {
    invariant every tried in Need.all[..i] {
      if examine(kiosk, traveler, tried).spare is some(spare) { least is some(it) and it <= spare }
    }

    spare = examine(kiosk, traveler, need).spare else continue
    least = min(least else spare, spare)
  }

  least else panic("reach always has a margin")
}
