// Finds the smallest change to one figure after which one of the mount's settings passes.
import ./choice { answer_for }
import ./kiosk { Kiosk }
import ./plan {
  Light, Plan, Screen, Setting, Shelf, depth_limits, light_distance_limits, side_limits,
}
import ./units { Limits, Unit, cm, inch }
import ./verdict { left_out, suits }

// The part of the plan that's changed, and what its new figure is a multiple of in either unit.
pub table Part | metric_step: Int | inch_step: Int {
  shelf        | cm               | inch / 2
  touch_area   | cm               | inch / 2
  light        | 10 * cm          | 4 * inch
}

pub fn Part.step(self, unit: Unit) -> Int {
  if unit == :inches { @inch_step } else { @metric_step }
}

pub fn Part.figure_in(self, plan: Plan) -> Int {
  match self {
    :shelf => plan.shelf.depth
    :touch_area => plan.screen.height
    :light => plan.light.distance
  }
}

pub fn with_figure(plan: Plan, part: Part, figure: Int) -> Plan {
  // That figure changes, and nothing else does.
  claim part.figure_in(result) == figure
  claim every other: Part {
    other == part or other.figure_in(result) == other.figure_in(plan)
  }

  claim result.screen.width == plan.screen.width and result.shelf.height == plan.shelf.height
  claim result.light.height == plan.light.height and result.light.width == plan.light.width
  claim result == Plan { ..plan, screen: result.screen, shelf: result.shelf, light: result.light }

  match part {
    :shelf => Plan { ..plan, shelf: Shelf { ..plan.shelf, depth: figure } }
    :touch_area => Plan { ..plan, screen: Screen { ..plan.screen, height: figure } }
    :light => Plan { ..plan, light: Light { ..plan.light, distance: figure } }
  }
}

// Whether README.md's table allows this figure.
spec fn is_step(plan: Plan, part: Part, unit: Unit, figure: Int) -> Bool {
  is_fine_step = if unit == :inches { figure % 127 == 0 } else { figure % 100 == 0 }
  is_coarse_step = if unit == :inches { figure % 1016 == 0 } else { figure % 1000 == 0 }
  match part {
    :shelf => is_fine_step and 0 <= figure < plan.shelf.depth
    :touch_area =>
      is_fine_step and side_limits.has(figure) and figure < plan.screen.height <= 2 * figure
    :light => is_coarse_step
      and light_distance_limits.has(figure)
      and 0 < (figure - plan.light.distance).abs() <= 200 * cm
  }
}

// The figures that may be offered, in rising order.
pub fn figures_to_try(plan: Plan, part: Part, unit: Unit) -> List<Int> {
  claim every figure: Int { result.has(figure) == is_step(plan, part, unit, figure) }

  (now, step) = (part.figure_in(plan), part.step(unit))
  range = match part {
    :shelf => Limits { low: depth_limits.low, high: now }
    :touch_area => Limits { low: max(now.ceil_div(2), side_limits.low), high: now }
    :light => Limits {
      low: max(now - 200 * cm, light_distance_limits.low),
      high: min(now + 200 * cm, light_distance_limits.high),
    }
  }

  var figures = List<Int>()
  for count in range.low.ceil_div(step)..=range.high.floor_div(step) {
    invariant every figure: Int {
      figures.has(figure) == (is_step(plan, part, unit, figure) and figure < count * step)
    }

    if count * step != now { figures.push(count * step) }
  }

  figures
}

// A part's new figure, and the setting that would then be the answer.
pub data Remedy { figure: Int, setting: Setting }

// Each of the mount's settings leaves someone out.
spec fn is_stuck(plan: Plan) -> Bool {
  opaque

  every height in plan.mount.holes {
    every tilt in plan.mount.stops { leaves_someone_out(plan, Setting { height, tilt }) }
  }
}

spec fn leaves_someone_out(plan: Plan, setting: Setting) -> Bool {
  opaque

  if left_out(plan, setting) returns travelers { not travelers.is_empty() }
}

spec fn is_nearer(a: Int, b: Int, to: Int) -> Bool {
  (a - to).abs() < (b - to).abs() or ((a - to).abs() == (b - to).abs() and a > b)
}

// Every figure is tried in turn, since one may work where those on both sides of it fail.
pub fn find_remedy(plan: Plan, part: Part, unit: Unit) -> Remedy? {
  // What's offered is one of the steps, and everyone can then use a setting that the mount has.
  claim if result is some(remedy) {
    changed = with_figure(plan, part, remedy.figure)
    is_step(plan, part, unit, remedy.figure)
      and plan.mount.offers(remedy.setting)
      and remedy.setting == answer_for(changed)
      and left_out(changed, remedy.setting).is_empty()
  }

  // If any step works then one is offered, which is nearer, or as near and no lower.
  claim every figure: Int {
    if is_step(plan, part, unit, figure) and not is_stuck(with_figure(plan, part, figure)) {
      result is some(remedy) and not is_nearer(figure, remedy.figure, part.figure_in(plan))
    }
  }

  now = part.figure_in(plan)
  figures = figures_to_try(plan, part, unit).sorted_by(it => ((it - now).abs(), -it))
  for i, figure in figures {
    invariant every tried in figures[..i] { is_stuck(with_figure(plan, part, tried)) }

    setting = passing_answer(with_figure(plan, part, figure)) else continue
    return Remedy { figure, setting }
  }

  none
}

// The answer, if it passes. This is much quicker than `answer_for` to find that nothing does.
fn passing_answer(plan: Plan) -> Setting? {
  claim if result is none { is_stuck(plan) }
  claim if result is some(best) {
    best == answer_for(plan) and plan.mount.offers(best) and left_out(plan, best).is_empty()
  }

  // Whoever one setting leaves out is likely to be left out of the next, so they're asked first.
  var hardest = plan.travelers[0]
  settings = plan.mount.settings()
  for i, setting in settings {
    invariant plan.travelers.has(hardest)
    invariant every tried in settings[..i] { leaves_someone_out(plan, tried) }

    if not suits(Kiosk(plan, setting), hardest) { continue }
    hardest = left_out(plan, setting).first() else return answer_for(plan)
  }

  none
}
