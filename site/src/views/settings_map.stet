// The map of height against tilt.
import ../chart {
  chart_path, chart_point, chart_size, chart_x, chart_y, dot_spacing, plot_bottom, plot_left,
  plot_size, plot_top, ticks,
}
import ../kiosk { Point }
import ../plan { Setting }
import ../state
import ../state/trial
import ../state/ways_search
import ../survey { Bounds, Survey }
import ../units { Unit }
import ../verdict { Need, passes }
import ../wording { describe_shading }
import ./edge_list { EdgeList }
import ./map_surface { MapSurface }

// Dots that are closer than this are drawn as specks, since rings would hide the shading.
const ring_spacing = 18.0

pub view SettingsMap() {
  live spacing = dot_spacing(state.survey.bounds, state.plan.mount)

  <section class="panel">
    <header>
      <h2>"Height against tilt"</h2>
      if trial.shown == state.answer {
        <small class="muted screen-only">"Click to try a setting"</small>
      } else {
        <button class="small screen-only" on.click={trial.end()}>"Back to the ★"</button>
      }
    </header>
    <MapSurface>
      <Hatching/>
      <Axes bounds={state.survey.bounds} unit={state.unit}/>
      <Shading survey={state.survey}/>
      <MountDots bounds={state.survey.bounds} spacing={@spacing}/>
      <Edges survey={state.survey}/>
      <Star at={chart_point(state.survey.bounds, state.answer)}/>
      <EdgeNumbers survey={state.survey}/>
      <PairMarks bounds={state.survey.bounds}/>
      <Cursor at={chart_point(state.survey.bounds, trial.shown)}/>
    </MapSurface>
    <Legend survey={state.survey} has_specks={@spacing < ring_spacing}/>
    <EdgeList/>
  </section>
}

view Cursor(at: Point) {
  <circle class="cursor" cx={at.x} cy={at.y} r="12"/>
}

view Axes(bounds: Bounds, unit: Unit) {
  for height in ticks(bounds.heights, unit) {
    y = chart_y(bounds, height)
    <path class="rule" d="M{plot_left} {y} h{plot_size}"/>
    <text class="height-tick" x={plot_left - 7.0} y={y} dy="0.35em">{unit.number(height)}</text>
  }
  for tilt in ticks(bounds.tilts, :degrees) {
    x = chart_x(bounds, tilt)
    <path class="rule" d="M{x} {plot_top} v{plot_size}"/>
    <text class="tilt-tick" x={x} y={plot_bottom + 19.0}>{Unit.degrees.show(tilt)}</text>
  }
  <rect class="rule" x={plot_left} y={plot_top} width={plot_size} height={plot_size}/>
  <text x={plot_left + plot_size / 2.0} y={chart_size - 10.0}>"Tilt back from upright"</text>
  <text transform="translate(12 {plot_top + plot_size / 2.0}) rotate(-90)">
    "Height of the screen's center ({unit.symbol})"
  </text>
}

// Each need's stripes run their own way. Tints would mix into other colors where they overlap.
table stripe_angle(need: Need) -> Int? {
  :reach => 45
  :sight => -45
  :glare => 90
  :shelf => 0
  :room  => none
}

view Hatching() {
  <defs>
    for need in Need.all {
      angle = stripe_angle(need) else continue
      <pattern
        id="stripes-{need.name}"
        class="need-{need.name}"
        width="12"
        height="12"
        patternUnits="userSpaceOnUse"
        patternTransform="rotate({angle})"
      >
        <rect class="stripe" x="5" width="1.8" height="12"/>
      </pattern>
    }
  </defs>
}

view Shading(survey: Survey) {
  // The room's zone is solid, so it goes under the stripes.
  for zone in survey.zones.sorted_by(it => it.need != :room) {
    <path class="zone need-{zone.need.name}" d={chart_path(survey.bounds, zone.region.patches)}/>
    // A zone may be thin enough to fit between two stripes.
    outline: List<List<Setting>> = zone.region.outline.map(it => [it.from.inside, it.to.inside])
    <path class="outline need-{zone.need.name}" d={chart_path(survey.bounds, outline)}/>
  }
  <path
    class="shaded"
    class.partial={not survey.without.is_empty()}
    d={chart_path(survey.bounds, survey.shaded.patches)}
  />
}

view Edges(survey: Survey) {
  for i, edge in survey.edges key i {
    <path class="edge need-{edge.cause.need.name}" d={chart_path(survey.bounds, edge.lines())}/>
  }
}

view EdgeNumbers(survey: Survey) {
  for i, edge in survey.edges key i {
    at = chart_point(survey.bounds, edge.middle())
    angle = edge.up.atan2(edge.right)
    (x, y) = (at.x + 15.0 * angle.cos(), at.y - 15.0 * angle.sin())
    <g class="edge-number need-{edge.cause.need.name}" transform="translate({x} {y})">
      <circle r="9.5"/>
      <text dy="0.35em">{i + 1}</text>
    </g>
  }
}

view MountDots(bounds: Bounds, spacing: F64) {
  live settings = state.plan.mount.settings()
  live radius = if spacing < ring_spacing { max(spacing / 7.0, 0.8).round_to(1) } else { 3.5 }

  <g class.specks={spacing < ring_spacing}>
    for i, setting in @settings key i {
      at = chart_point(bounds, setting)
      <circle
        class="dot"
        class.passes={passes(state.plan, setting)}
        cx={at.x}
        cy={at.y}
        r={@radius}
      />
    }
  </g>
}

view Star(at: Point) {
  <path
    class="star"
    transform="translate({at.x} {at.y})"
    d="M0-10 2.9-4 9.5-3.1 4.8 1.5 5.9 8.1 0 5-5.9 8.1-4.8 1.5-9.5-3.1-2.9-4z"
  />
}

// One letter goes below its setting and the other above, so both show however close they are.
view PairMarks(bounds: Bounds) {
  pair = ways_search.ways?.pair else return

  for i, (letter, setting) in pair.lettered() key letter {
    at = chart_point(bounds, setting)
    <g class="kiosk-mark" transform="translate({at.x} {at.y})">
      <rect x="-7.5" y="-7.5" width="15" height="15"/>
      <text y={if i == 0 { 22.0 } else { -22.0 }} dy="0.35em">
        {letter}
      </text>
    </g>
  }
}

table name_of_star(is_passing: Bool, is_chosen: Bool) -> Str {
  true  | true  => "Chosen"
  true  | false => "Suggested"
  false | _     => "Closest"
}

view Legend(survey: Survey, has_specks: Bool) {
  <ul class="legend">
    if not survey.shaded.patches.is_empty() {
      <li>
        <i class="key-shaded" class.partial={not survey.without.is_empty()}></i>
        "Suits {describe_shading(survey.without)}"
      </li>
    }
    <li><i class="key-dot" class.speck={has_specks}></i>"On the mount"</li>
    <li>"★ {name_of_star(state.has_passing_setting, state.is_answer_chosen)}"</li>
    if ways_search.ways?.pair is not none { <li><i class="key-kiosk"></i>"Kiosks A and B"</li> }
  </ul>
  <ul class="legend">
    <li>"Fails on:"</li>
    for zone in survey.zones {
      <li>
        <svg class="key-zone" viewBox="0 0 36 24" aria-hidden="true">
          <rect class="zone-key need-{zone.need.name}" width="36" height="24"/>
        </svg>
        {zone.need.label}
      </li>
    }
  </ul>
}
