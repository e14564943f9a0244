// The travelers in the side view, with their arcs and sight lines.
import ../frame { Frame, drawn, drawn_points, name_offset, spread_out }
import ../kiosk { Kiosk, Point }
import ../plan { Traveler }
import ../scene { Arc, arc_points, glare_ray, sight_lines }
import ../state
import ../units { cm }
import ../verdict { meets, suits }
import ./colors { color_of }
import ./figure { Figure }

// `only` is the name of the one traveler to draw, or is empty for all of them.
pub view People(kiosk: Kiosk, only: Str, frame: Frame) {
  live travelers = state.plan.travelers
  live numbered = List.filled_by(@travelers.size, i => (i, @travelers[i]))

  // The names go in order from the top.
  live in_picture =
    @numbered.filter(it => only.is_empty() or it.1.name == only).sorted_by(it => -it.1.eye_height)
  live name_ys =
    spread_out(@in_picture.map(it => drawn(kiosk.eye(it.1)).y), frame.pixel() * 19.0, 0.0)
  live name_x = (@travelers.map(it => drawn(kiosk.eye(it)).x).max() else 0.0) + name_offset

  // They all use the same spot, so only one body is drawn. It's the first who's left out, if any.
  live in_full = @in_picture.min_by(it => (suits(kiosk, it.1), it.0))

  if @in_full is some((i, traveler)) {
    <g class="person-{color_of(i)}"><Figure kiosk={kiosk} traveler={traveler}/></g>
  }
  for rank, (i, traveler) in @in_picture key i {
    <g class="person-{color_of(i)}" class.faint={i != @in_full?.0}>
      <Lines kiosk={kiosk} traveler={traveler}/>
      <Name
        kiosk={kiosk}
        traveler={traveler}
        frame={frame}
        bend={Point { x: @name_x, y: @name_ys[rank] }}
      />
    </g>
  }
}

pub view Lines(kiosk: Kiosk, traveler: Traveler) {
  live eye = drawn(kiosk.eye(traveler))

  <path class="arc" class.unmet={not meets(kiosk, traveler, :reach)} d={arc_path(kiosk, traveler)}/>
  <polyline
    class="sight"
    class.unmet={not meets(kiosk, traveler, :sight)}
    points={drawn_points(sight_lines(kiosk, traveler))}
  />
  if glare_ray(kiosk, state.plan.light, traveler) is some(ray) {
    <polyline class="glare" points={drawn_points(ray)}/>
  }
  <circle class="eye" cx={@eye.x} cy={@eye.y} r="1.7"/>
}

// A name ends at the picture's right edge, so that a long one grows inward. It sits on a line from
// its traveler's eye.
view Name(kiosk: Kiosk, traveler: Traveler, frame: Frame, bend: Point) {
  live eye = drawn(kiosk.eye(traveler))
  live is_suited = suits(kiosk, traveler)
  live end = frame.right() - frame.pixel() * 8.0
  live name = shortened(traveler.name)

  <path class="leader" d="M{@eye.x} {@eye.y} L{bend.x} {bend.y} H{@end}"/>
  <text class="name" class.left-out={not @is_suited} x={@end} y={bend.y} dy="-0.3em">
    if @is_suited { {@name} } else { "{@name} is left out" }
  </text>
}

// Only a link can have a name that's longer than the picture has room for.
fn shortened(name: Str) -> Text {
  var start = ""
  for letter in name.chars {
    if start.char_count() == 24 { return "{start}…" }
    start.push_char(letter)
  }

  start
}

// It's drawn in two halves, since the whole may be over half a circle, and would then bend wrongly.
fn arc_path(kiosk: Kiosk, traveler: Traveler) -> Text {
  points = arc_points(kiosk, traveler).map(it => drawn_points([it]))
  radius = (Arc(kiosk, traveler).radius / F64(cm)).round_to(1)
  "M{points.join(" A{radius} {radius} 0 0 0 ")}"
}
