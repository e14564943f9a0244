import ../fixtures { at, likely_plan, sam, simple, wide_plan }
import ../plan { Plan, Screen, Shelf }

// The center of each arc in a path, worked out as a browser does. The picture's y goes down.
fn centers(path: Str) -> List<Point> {
  pieces = path.replace("M", "").replace(",", " ").split('A').list().map(numbers_in)
  var found = List<Point>(), from = Point { x: pieces[0][0], y: pieces[0][1] }
  for piece in pieces[1..] {
    [radius, _, _, is_large, is_clockwise, x, y] = piece else panic("an arc has seven numbers")
    to = Point { x, y }
    chord = from.distance_to(to)
    side = if is_large == is_clockwise { -1.0 } else { 1.0 }
    offset = side * max(radius * radius - chord * chord / 4.0, 0.0).sqrt() / chord
    middle = from.toward(to, 0.5)
    found.push(Point {
      x: middle.x - offset * (to.y - from.y),
      y: middle.y + offset * (to.x - from.x),
    })

    from = to
  }

  found
}

fn numbers_in(text: Str) -> List<F64> { text.words().list().filter_map(it => it.to_float()) }

test "in front of a tall screen, the arc is still drawn around the shoulder" {
  tall = Plan {
    ..simple,
    screen: Screen { width: 40 * cm, height: 150 * cm },
    shelf: Shelf { depth: 0, height: 0 },
  }

  for center in centers(arc_path(Kiosk(tall, at(100, 0)), sam)) {
    expect center.distance_to(Point { x: 20.0, y: -100.0 }) < 0.5
  }
}

// The nearer edge of the screen if the shoulder is behind it and the arm gets that far.
fn swings_from(kiosk: Kiosk, traveler: Traveler) -> Point {
  shoulder = kiosk.shoulder(traveler)
  (top, bottom) = (kiosk.top(), kiosk.bottom())
  edge = if shoulder.distance_to(top) < shoulder.distance_to(bottom) { top } else { bottom }
  gets_there = shoulder.distance_to(edge).hypot(F64(kiosk.area.half_width)) < F64(traveler.reach)
  if kiosk.pose.out(shoulder) < 0.0 and gets_there { edge } else { shoulder }
}

test "every arc is drawn around its shoulder, or the edge that its arm goes over" (seed: u64) {
  plan = each(likely_plan(seed), wide_plan(seed))
  kiosk = Kiosk(plan, plan.mount.settings()[0])

  // An arm that can't span half of the screen's width has no arc.
  for traveler in plan.travelers.filter(it => Arc(kiosk, it).radius > F64(cm)) {
    for center in centers(arc_path(kiosk, traveler)) {
      // The picture is rounded to a millimeter, and a short arc magnifies that.
      expect center.distance_to(drawn(swings_from(kiosk, traveler))) < 0.7
    }
  }
}
