// Finds the smallest change to one figure after which one of the mount's settings passes.
import ./kiosk { Kiosk }
import ./plan {
  Light, Plan, Screen, Setting, Shelf, depth_limits, light_distance_limits, side_limits,
}
import ./suggestion { suggest }
import ./units { Limits, Unit, cm, inch }
import ./verdict { suits }

// The part of the plan that's changed, and what its new figure is a multiple of in either unit.
pub table Part | metric_step: Int | inch_step: Int {
  shelf        | cm               | inch / 2
  touch_area   | cm               | inch / 2
  light        | 10 * cm          | 4 * inch
}

pub fn Part.step(self, unit: Unit) -> Int {
  if unit == :inches { @inch_step } else { @metric_step }
}

pub fn Part.figure_in(self, plan: Plan) -> Int {
  match self {
    :shelf => plan.shelf.depth
    :touch_area => plan.screen.height
    :light => plan.light.distance
  }
}

pub fn with_figure(plan: Plan, part: Part, figure: Int) -> Plan {
  match part {
    :shelf => Plan { ..plan, shelf: Shelf { ..plan.shelf, depth: figure } }
    :touch_area => Plan { ..plan, screen: Screen { ..plan.screen, height: figure } }
    :light => Plan { ..plan, light: Light { ..plan.light, distance: figure } }
  }
}

// The figures that may be offered, in rising order.
pub fn figures_to_try(plan: Plan, part: Part, unit: Unit) -> List<Int> {
  (now, step) = (part.figure_in(plan), part.step(unit))
  range = match part {
    :shelf => Limits { low: depth_limits.low, high: now }
    :touch_area => Limits { low: max(now.ceil_div(2), side_limits.low), high: now }
    :light => Limits {
      low: max(now - 200 * cm, light_distance_limits.low),
      high: min(now + 200 * cm, light_distance_limits.high),
    }
  }

  var figures = List<Int>()
  for count in range.low.ceil_div(step)..=range.high.floor_div(step) {
    if count * step != now { figures.push(count * step) }
  }

  figures
}

// A part's new figure, and the setting that would then be suggested.
pub data Remedy { figure: Int, setting: Setting }

// Every figure is tried in turn, since one may work where those on both sides of it fail.
pub fn find_remedy(plan: Plan, part: Part, unit: Unit) -> Remedy? {
  now = part.figure_in(plan)
  for figure in figures_to_try(plan, part, unit).sorted_by(it => ((it - now).abs(), -it)) {
    changed = with_figure(plan, part, figure)
    if has_passing_setting(changed) { return Remedy { figure, setting: suggest(changed) } }
  }

  none
}

// Whoever one setting leaves out is likely to be left out of the next, so they're asked first.
fn has_passing_setting(plan: Plan) -> Bool {
  var hardest = 0
  for setting in plan.mount.settings() {
    kiosk = Kiosk(plan, setting)
    if not suits(kiosk, plan.travelers[hardest]) { continue }
    hardest = plan.travelers.find_where(traveler => not suits(kiosk, traveler)) else return true
  }

  false
}
