// A table of how each traveler fares at the setting that's shown.
import fields
import icons { Icon }
import extra/data_table
import ../findings { Finding, examine }
import ../state
import ../state/trial
import ../verdict { Need }
import ../wording { describe_finding, describe_setting }
import ./colors { color_of }

pub data Person { index: Int, name: Text }
pub Person is fields.Fields

pub view Margins() {
  live travelers = state.plan.travelers
  live people =
    List.filled_by(@travelers.size, index => Person { index, name: @travelers[index].name })
  live columns = [data_table.column("name", "Traveler", sortable: false)]
    + Need.all.map(need => data_table.column(need.name, need.label, has_data: false))
  live table = data_table.table(@people, person => "{person.index}", @columns)

  <section class="panel margins">
    <h2>"Each traveler at {describe_setting(trial.shown, state.unit)}"</h2>
    <data_table.Table table={@table} label="How each traveler fares">
      view cell(person, field) { <Cell person={person} need={Need.from_name(field)}/> }
    </data_table.Table>
  </section>
}

view Cell(person: Person, need: Need?) {
  traveler = state.plan.travelers.get(person.index) else return

  match need {
    some(known) => <Margin finding={examine(trial.kiosk, traveler, known)}/>
    none => {
      <strong class="person-{color_of(person.index)}">{person.name}</strong>
      if traveler.is_seated_at_standing_height() {
        <small class="warning">"Seated, but this looks like a standing height"</small>
      }
    }
  }
}

view Margin(finding: Finding) {
  <span class="margin" class.unmet={not finding.is_met()}>
    <Icon name={if finding.is_met() { icons.check } else { icons.x }}/>
    {describe_finding(finding, state.unit)}
  </span>
}
