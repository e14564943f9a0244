import ./choice { with_choice }
import ./examples { Example }
import ./fixtures {
  at, far_light, fixed_at, hall, likely_plan, narrow_view, near_light, sam, too_high, wide_plan,
}
import ./ray_tracer { trace_margin }
import ./suggestion { suggest }
import ./units { degree }
import ./verdict { Need, left_out }

fn remedies(plan: Plan, unit: Unit = :centimeters) -> List<Remedy?> {
  Part.all.map(part => find_remedy(plan, part, unit))
}

fn remedy(figure: Int, setting: Setting) -> Remedy? { Remedy { figure, setting } }

test "the smallest change to each part, in centimeters" {
  expect remedies(Example.bag_shelf.plan()) == [remedy(29 * cm, at(110, 10)), none, none]
  expect remedies(Example.coarse_mount.plan()) == [remedy(14 * cm, at(95, 30)), none, none]
  expect remedies(far_light) == [none, remedy(24 * cm, at(115, 10)), remedy(120 * cm, at(105, 20))]
  expect remedies(near_light) == [none, remedy(40 * cm, at(180, 0)), none]
  expect remedies(too_high) == [none, none, none]
}

test "inches have steps of their own" {
  expect remedies(Example.bag_shelf.plan(), unit: :inches)[0] == remedy(23 * inch / 2, at(110, 10))
  expect remedies(far_light, unit: :inches).map(it => it?.figure)
    == [none, some(19 * inch / 2), some(48 * inch)]
}

test "a remedy promises the choice if it would work again, and is otherwise the same" {
  expect remedies(with_choice(far_light, at(120, 10)))
    == [none, remedy(24 * cm, at(115, 10)), remedy(120 * cm, at(120, 10))]
}

fn has_passing(plan: Plan) -> Bool {
  plan.mount.settings().any(it => left_out(plan, it).is_empty())
}

test "a depth is found even if it's the only one that works" {
  expect find_remedy(narrow_view, :shelf, :centimeters) == remedy(27 * cm, at(105, 20))
  for depth in 0..=36 {
    expect has_passing(with_figure(narrow_view, :shelf, depth * cm)) == (depth == 27)
  }
}

fn ends(plan: Plan, part: Part, unit: Unit = :centimeters) -> (Int?, Int?) {
  figures = figures_to_try(plan, part, unit)
  (figures.first(), figures.last())
}

test "the figures go as far as they may, and stay within the fields' limits" {
  expect ends(hall, :shelf) == (some(0), some(21 * cm))
  expect ends(hall, :touch_area) == (some(14 * cm), some(26 * cm))
  expect ends(near_light, :touch_area) == (some(25 * cm), some(49 * cm))
  expect ends(hall, :light) == (some(-110 * cm), some(290 * cm))
  expect ends(hall, :light, unit: :inches) == (some(-40 * inch), some(112 * inch))
  expect ends(with_figure(hall, :shelf, 22 * cm + 1), :shelf) == (some(0), some(22 * cm))
  expect ends(with_figure(hall, :touch_area, 8 * cm), :touch_area) == (some(5 * cm), some(7 * cm))
  expect ends(with_figure(hall, :light, 1995 * cm), :light) == (some(1800 * cm), some(2000 * cm))
  expect ends(with_figure(hall, :light, -1000 * cm), :light) == (some(-990 * cm), some(-800 * cm))
  expect ends(with_figure(hall, :shelf, 0), :shelf) == (none, none)
  expect ends(with_figure(hall, :touch_area, 5 * cm), :touch_area) == (none, none)
}

test "if the light could move as far either way, it goes to the higher figure" {
  // Sam looks level at a screen that leans back 45°, and so sees what's straight above it.
  plan = Plan {
    ..fixed_at(at(120, 45)),
    screen: Screen { width: 20 * cm, height: 5 * cm },
    light: Light { distance: 0, height: 300 * cm, width: 10 * cm },
    view_limit: 70 * degree,
    travelers: [sam],
  }

  expect [-20, -10, 0, 10, 20].map(it => has_passing(with_figure(plan, :light, it * cm)))
    == [true, false, false, false, true]
  expect find_remedy(plan, :light, :centimeters)?.figure == 20 * cm
  expect find_remedy(with_figure(plan, :light, -1), :light, :centimeters)?.figure == -20 * cm
}

// The ticket's steps, as pairs of a figure and the plan that has it. They're in no useful order.
fn model_steps(plan: Plan, part: Part, unit: Unit) -> List<(Int, Plan)> {
  var steps = List<(Int, Plan)>()
  for count in -200..=200 {
    small = count * (if unit == :inches { 127 } else { 100 })
    large = count * (if unit == :inches { 1016 } else { 1000 })
    if part == :shelf and 0 <= small < plan.shelf.depth {
      steps.push((small, Plan { ..plan, shelf: Shelf { ..plan.shelf, depth: small } }))
    }

    if part == :touch_area and 500 <= small < plan.screen.height <= 2 * small {
      steps.push((small, Plan { ..plan, screen: Screen { ..plan.screen, height: small } }))
    }

    moved = (large - plan.light.distance).abs()
    if part == :light and 0 < moved <= 20_000 and -100_000 <= large <= 200_000 {
      steps.push((large, Plan { ..plan, light: Light { ..plan.light, distance: large } }))
    }
  }

  steps
}

test "a remedy is the nearest step that works, and the ray tracer agrees that it does" {
  set_time_limit(120s)
  seed = u64(each(0..60))
  plan = each(likely_plan(seed), wide_plan(seed))
  unit = if seed % 2 == 0 { Unit.centimeters } else { Unit.inches }
  for part in Part.all {
    steps = model_steps(plan, part, unit)
    expect figures_to_try(plan, part, unit) == steps.map(it => it.0)
    working = steps.filter(it => has_passing(it.1)).reversed()
    nearest = working.min_by(it => (it.0 - part.figure_in(plan)).abs())
    expect find_remedy(plan, part, unit)
      == nearest.map(it => Remedy { figure: it.0, setting: suggest(it.1) })
    (figure, changed) = nearest else continue
    for choice in plan.mount.settings() {
      promised = if left_out(changed, choice).is_empty() { choice } else { suggest(changed) }
      expect find_remedy(with_choice(plan, choice), part, unit) == remedy(figure, promised)
    }

    expect with_figure(plan, part, figure) == changed
    setting = suggest(changed)
    for traveler in changed.travelers {
      expect not Need.all.any(it => trace_margin(changed, setting, traveler, it).is_surely_missed())
    }
  }
}
