// Splits the outline of the shaded settings into edges, by what goes wrong just outside each.
import ./contour { Crossing, Segment, halfway }
import ./findings { End, examine }
import ./kiosk { Kiosk, nearest }
import ./plan { Plan, Setting }
import ./verdict { Need }

pub data Cause { name: Text, need: Need, end: End }

// `up` and `right` add up the way that the strokes face, out of the shading.
pub data Edge {
  cause: Cause,
  strokes: List<(Setting, Setting)> = [],
  up: F64 = 0.0,
  right: F64 = 0.0,
}

// Clockwise from the top. `stretch` is how much height the map draws as long as one unit of tilt.
pub fn find_edges(plan: Plan, outline: [Segment], stretch: F64) -> List<Edge> {
  var edges = Map<Cause, Edge>()
  for segment in outline {
    (from, to) = (segment.from.inside, segment.to.inside)
    middle = halfway(from, to)

    // At a corner, the two ends of a segment have different causes.
    for (crossing, stroke) in [(segment.from, (from, middle)), (segment.to, (middle, to))] {
      cause = find_cause(plan, crossing)
      edit edge = edges.get_or_insert(cause, Edge { cause })
      edge.strokes.push(stroke)
      edge.up += F64(stroke.0.tilt - stroke.1.tilt) * stretch
      edge.right += F64(stroke.1.height - stroke.0.height)
    }
  }

  edges.values().sorted_by(edge => Int(edge.facing()))
}

fn find_cause(plan: Plan, crossing: Crossing) -> Cause {
  kiosk = Kiosk(plan, crossing.outside)
  for traveler in plan.travelers {
    for need in Need.all {
      finding = examine(kiosk, traveler, need)
      if not finding.is_met() { return Cause { name: traveler.name, need, end: finding.end } }
    }
  }

  panic("a setting outside the shading leaves someone out")
}

pub table Facing | label: Str {
  top            | "top"
  upper_right    | "upper right"
  right          | "right"
  lower_right    | "lower right"
  bottom         | "bottom"
  lower_left     | "lower left"
  left           | "left"
  upper_left     | "upper left"
}

pub fn Edge.facing(self) -> Facing {
  eighths = nearest(@right.atan2(@up).to_degrees() / 45.0)
  Facing.all[eighths.floor_mod(8)]
}

// Where the edge's number goes.
pub fn Edge.middle(self) -> Setting {
  is_level = @up.abs() > @right.abs()
  points =
    @strokes.map(it => it.0).sorted_by(it => if is_level { Int(it.tilt) } else { Int(it.height) })
  points[points.size / 2]
}

pub fn Edge.lines(self) -> List<List<Setting>> { @strokes.map(((from, to)) => [from, to]) }
