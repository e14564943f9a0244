// The travelers in the side view, with their arcs and sight lines.
import ../frame { drawn, drawn_points }
import ../kiosk { Kiosk }
import ../plan { Traveler }
import ../scene { arc_ends, arc_radius, glare_ray, sight_lines }
import ../state
import ../units { cm }
import ../verdict { meets, suits }
import ./figure { Figure }

pub view People(kiosk: Kiosk) {
  live travelers = state.plan.travelers
  live numbered = List.filled_by(@travelers.size, i => (i, @travelers[i]))
  live name_x = (@travelers.map(it => drawn(kiosk.eye(it)).x).max() else 0.0) + 24.0

  // The tallest goes at the back, so that every head shows.
  for (i, traveler) in @numbered.sorted_by(it => -it.1.eye_height) key i {
    <g class="person-{i % 6}"><Figure kiosk={kiosk} traveler={traveler}/></g>
  }
  for (i, traveler) in @numbered key i {
    <g class="person-{i % 6}"><Lines kiosk={kiosk} traveler={traveler} name_x={@name_x}/></g>
  }
}

view Lines(kiosk: Kiosk, traveler: Traveler, name_x: F64) {
  live eye = drawn(kiosk.eye(traveler))
  live is_suited = suits(kiosk, traveler)

  <path class="arc" class.unmet={not meets(kiosk, traveler, :reach)} d={arc_path(kiosk, traveler)}/>
  <polyline
    class="sight"
    class.unmet={not meets(kiosk, traveler, :sight)}
    points={drawn_points(sight_lines(kiosk, traveler))}
  />
  if glare_ray(kiosk, state.plan.light, traveler) is some(ray) {
    <polyline class="glare" points={drawn_points(ray)}/>
  }
  <circle class="eye" cx={@eye.x} cy={@eye.y} r="1.7"/>
  <text class="name" class.left-out={not @is_suited} x={name_x} y={@eye.y} dy="0.35em">
    if @is_suited { {traveler.name} } else { "{traveler.name} is left out" }
  </text>
}

fn arc_path(kiosk: Kiosk, traveler: Traveler) -> Text {
  ends = arc_ends(kiosk, traveler)
  radius = (arc_radius(kiosk, traveler) / F64(cm)).round_to(1)
  "M{drawn_points(ends[..1])} A{radius} {radius} 0 0 0 {drawn_points(ends[1..])}"
}
