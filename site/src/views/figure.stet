// A traveler in the side view, drawn like the figure on a sign.
import ../frame { drawn, drawn_points, in_cm }
import ../kiosk { Kiosk }
import ../plan { Traveler }
import ../scene { arm }

pub view Figure(kiosk: Kiosk, traveler: Traveler) {
  live eye = drawn(kiosk.eye(traveler))
  live stature = in_cm(traveler.eye_height)

  <g class="figure">
    <g transform="translate({@eye.x} {@eye.y})">
      <circle class="head" cx="6" cy="0" r="10"/>
      match traveler.posture {
        :standing => <Standing floor={@stature}/>
        :seated => <Seated floor={@stature}/>
      }
    </g>
    <polyline class="arm" points={drawn_points(arm(kiosk, traveler))} stroke-width="4.5"/>
  </g>
}

// These are drawn from the eye, and `floor` is how far down they go.
view Standing(floor: F64) {
  live hip = floor * 0.44

  <path d="M8 22 L10 {@hip}" stroke-width="19"/>
  <path d="M7 {@hip} L3 {floor - 5.0} M13 {@hip} L19 {floor - 5.0}" stroke-width="10"/>
}

view Seated(floor: F64) {
  live wheel = min(29.0, floor * 0.27)
  live seat = floor - @wheel * 1.9

  <path d="M8 22 L12 {@seat - 4.0}" stroke-width="19"/>
  <path d="M12 {@seat} H-27 L-35 {floor - 13.0}" stroke-width="11"/>
  <circle class="wheel" cx="16" cy={floor - @wheel - 1.5} r={@wheel} stroke-width="3"/>
  <path d="M34 {@seat - 30.0} h-8 L22 {@seat + 9.0} H-18 L-24 {floor - 11.0}" stroke-width="2.5"/>
  <circle cx="-24" cy={floor - 6.0} r="5" stroke-width="2"/>
}
