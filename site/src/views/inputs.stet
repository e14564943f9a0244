// The panel that holds all of the measurements.
import widgets/tabs
import ./kiosk_form { KioskForm }
import ./traveler_form { TravelerForm }

table Form  | title: Str {
  kiosk     | "Kiosk and light"
  travelers | "Travelers"
}

pub view Inputs() {
  var form = Form.kiosk

  <aside id="measurements" tabindex="-1" class="panel inputs" aria-label="Measurements">
    <tabs.Tabs
      id="forms"
      aria-label="Measurements"
      items={Form.all}
      selected={@form}
      on.select={@form = value}
    >
      view label(tab) { {tab.title} }
    </tabs.Tabs>
    <tabs.Panel id="forms" class="stack">
      match @form {
        :kiosk => <KioskForm/>
        :travelers => <TravelerForm/>
      }
    </tabs.Panel>
  </aside>
}
