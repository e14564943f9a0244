// Says what bounds each numbered edge of the map's shading.
import ../state
import ../verdict { passes }
import ../wording { describe_shading, describe_trouble }

pub view EdgeList() {
  live survey = state.survey

  <div class="edges">
    if @survey.shaded.patches.is_empty() {
      <p>"Nothing on the map suits everyone, so nothing is green."</p>
    } else if not @survey.without.is_empty() {
      <p>
        "Nothing on the map suits everyone. The green area suits {describe_shading(@survey.without)}."
      </p>
    } else if not passes(state.plan, state.answer) {
      <p>"The green area suits everyone, but the mount has no hole and tilt stop inside it."</p>
    }
    <ol>
      for i, edge in @survey.edges key i {
        <li class="need-{edge.cause.need.name}">
          <span>
            <strong>"Past the {edge.facing().label} edge: "</strong>
            "{describe_trouble(edge.cause.name, edge.cause.need, edge.cause.end)}."
          </span>
        </li>
      }
    </ol>
    if @survey.is_cut_off() {
      <p class="muted">"Where it has no edge, the green area runs off the map."</p>
    }
  </div>
}
