// Splits the outline of the shaded settings into edges, by what goes wrong just outside each.
import ./contour { Crossing, Segment, halfway }
import ./findings { End, examine }
import ./kiosk { Kiosk, nearest }
import ./plan { Plan, Setting }
import ./survey { Bounds }
import ./verdict { Need }

pub data Cause { name: Text, need: Need, end: End }

pub type Stroke = (Setting, Setting)

// `up` and `right` add up the way that the strokes face, out of the shading.
pub data Edge { cause: Cause, strokes: List<Stroke>, up: F64, right: F64 }

fn Edge.new(cause: Cause, strokes: [Stroke], bounds: Bounds) -> Edge {
  // The map is square, so it draws this much height as long as one unit of tilt.
  stretch = bounds.heights.span() / bounds.tilts.span()
  Edge {
    cause,
    strokes,
    up: F64(strokes.sum(((from, to)) => from.tilt - to.tilt)) * stretch,
    right: F64(strokes.sum(((from, to)) => to.height - from.height)),
  }
}

// Clockwise from the top. One cause may bound the shading in several places, and each is an edge.
pub fn find_edges(plan: Plan, outline: [Segment], bounds: Bounds) -> List<Edge> {
  var by_cause = Map<Cause, List<Stroke>>()
  for segment in outline {
    (from, to) = (segment.from.inside, segment.to.inside)
    middle = halfway(from, to)

    // At a corner, the two ends of a segment have different causes.
    for (crossing, stroke) in [(segment.from, (from, middle)), (segment.to, (middle, to))] {
      by_cause.get_or_insert(find_cause(plan, crossing), []).push(stroke)
    }
  }

  var edges = List<Edge>()
  for cause, edit strokes in by_cause {
    while not strokes.is_empty() {
      edges.push(Edge(cause, take_run(edit strokes, bounds), bounds))
    }
  }

  edges.sorted_by(edge => Int(edge.facing()))
}

// Takes out the first stroke, and all those that lead on from it.
fn take_run(edit strokes: List<Stroke>, bounds: Bounds) -> List<Stroke> {
  var run = List.filled(1, strokes.remove(0)), next = 0
  while next < run.size {
    from = run[next].0
    run += strokes.filter(it => are_close(from, it.0, bounds))
    strokes.retain(it => not are_close(from, it.0, bounds))
    next += 1
  }

  run
}

// This spans a few cells, so that a sliver that's drawn as a row of beads has one edge on each
// side.
fn are_close(a: Setting, b: Setting, bounds: Bounds) -> Bool {
  F64((a.height - b.height).abs()) <= bounds.heights.span() / 16.0
    and F64((a.tilt - b.tilt).abs()) <= bounds.tilts.span() / 16.0
}

fn find_cause(plan: Plan, crossing: Crossing) -> Cause {
  kiosk = Kiosk(plan, crossing.outside)
  for traveler in plan.travelers {
    for need in Need.all {
      finding = examine(kiosk, traveler, need)
      if not finding.is_met() { return Cause { name: traveler.name, need, end: finding.end } }
    }
  }

  panic("a setting outside the shading leaves someone out")
}

pub table Facing | label: Str {
  top            | "top"
  upper_right    | "upper right"
  right          | "right"
  lower_right    | "lower right"
  bottom         | "bottom"
  lower_left     | "lower left"
  left           | "left"
  upper_left     | "upper left"
}

pub fn Edge.facing(self) -> Facing {
  eighths = nearest(@right.atan2(@up).to_degrees() / 45.0)
  Facing.all[eighths.floor_mod(8)]
}

// Where the edge's number goes.
pub fn Edge.middle(self) -> Setting {
  is_level = @up.abs() > @right.abs()
  points =
    @strokes.map(it => it.0).sorted_by(it => if is_level { Int(it.tilt) } else { Int(it.height) })
  points[points.size / 2]
}

pub fn Edge.lines(self) -> List<List<Setting>> { @strokes.map(((from, to)) => [from, to]) }
