import test_tabs { BrowserTab, css, open_tab }
import ../fixtures { at, fixed_at, sam, tia }
import ../page_helpers { enter, headline, open_with, saved_plan }
import ../plan { Plan, Posture }
import ../units { cm }

with test_tabs

fn open_travelers() -> BrowserTab {
  tab = open_with(fixed_at(at(140, 0)))
  tab.click("Travelers")
  tab
}

fn field(name: Str, label: Str) -> Text { css("[aria-label='{name}'] [aria-label='{label}']") }

test "each field changes just its own traveler" {
  tab = open_travelers()
  enter(tab, field("Tia", "Eye height (cm)"), "131")
  enter(tab, field("Tia", "Reach (cm)"), "72")
  enter(tab, field("Tia", "Gap (cm)"), "13")
  tab.type(field("Tia", "Posture"), "Seated")
  enter(tab, field("Tia", "Name"), " Uma ")
  enter(tab, "Shoulder drop (cm)", "18")
  uma = Traveler { name: "Uma", posture: :seated, eye_height: 13100, reach: 7200, gap: 1300 }
  expect saved_plan(tab).travelers == [sam, uma] and saved_plan(tab).shoulder_drop == 1800
  shown = ["Eye height (cm)", "Reach (cm)", "Gap (cm)"].map(it => tab.value(field("Uma", it)))
  expect shown == ["131", "72", "13"]
}

test "a tenth of a millimeter of reach decides the answer" {
  // Sam needs hypot(20, 50, 40), which is 67.082 cm.
  tab = open_travelers()
  enter(tab, field("Sam", "Reach (cm)"), "67.08")
  expect tab.texts(css(".answer li")) == ["Sam can't reach the top corners: 0.1 cm short."]
  enter(tab, field("Sam", "Reach (cm)"), "67.09")
  expect headline(tab) == "Mount it 140 cm high, tilted 0°"
}

test "a name is never blank or shared" {
  tab = open_travelers()
  enter(tab, field("Tia", "Name"), "  ")
  expect tab.value(field("Tia", "Name")) == "Tia"
  enter(tab, field("Tia", "Name"), "Sam")
  expect saved_plan(tab).travelers.map(it => it.name) == ["Sam", "Sam 2"]
}

test "a traveler's refused entry goes with them, and the last one can't be removed" {
  tab = open_travelers()
  enter(tab, field("Sam", "Gap (cm)"), "far")
  expect tab.count(css(".entry small")) == 1
  tab.click("Remove Sam")
  expect saved_plan(tab).travelers == [tia] and tab.count(css(".entry small")) == 0
  expect tab.is_disabled("Remove Tia")
}

test "there can be twelve travelers" {
  set_time_limit(120s)
  tab = open_travelers()
  for _ in 0..10 {
    tab.click("Add a traveler")
    tab.click(css("[role=menuitem]", text: "Child"))
  }

  expect saved_plan(tab).travelers.last()?.name == "Child 10"
  expect tab.is_disabled("Add a traveler")
}

test "a name that only looks like another is told apart too" {
  tab = open_travelers()
  enter(tab, field("Tia", "Name"), "Sam\u{a0}")
  expect tab.texts(css(".margins strong")) == ["Sam", "Sam 2"]
}

fn warnings(tab: BrowserTab, name: Str) -> List<Text> {
  tab.texts(css("[aria-label='{name}'] .warning"))
}

test "choosing Seated keeps the measurements, and warns of a standing height" {
  tab = open_tab("/")
  tab.click("Travelers")
  tab.type(field("Jonas", "Posture"), "Seated")
  expect warnings(tab, "Jonas")
    == ["This looks like a standing height. Enter their eye height when seated."]
  expect tab.count(css(".traveler .warning")) == 1
  expect tab.value(field("Jonas", "Eye height (cm)")) == "182"
  expect headline(tab) == "Mount it 105 cm high, tilted 20°"
  enter(tab, field("Jonas", "Eye height (cm)"), "140.01")
  expect warnings(tab, "Jonas").size == 1
  enter(tab, field("Jonas", "Eye height (cm)"), "140")
  expect tab.count(css(".warning")) == 0
}

test "just those who are seated with eyes above 140 cm are warned of, in the form and the table" {
  travelers = [60 * cm, 140 * cm, 140 * cm + 1, 230 * cm].flat_map(eye_height => {
    Posture.all.map(posture => Traveler {
      ..sam,
      name: "{posture.name} {eye_height}",
      posture,
      eye_height,
    })
  })

  tab = open_with(Plan { ..fixed_at(at(140, 0)), travelers })
  tab.click(each("cm", "in"))
  warned: List<Text> = ["seated 14001", "seated 23000"]
  expect tab.texts(css(".margins tr:has(.warning) strong")) == warned
  tab.click("Travelers")
  expect travelers.map(it => it.name).filter(name => not warnings(tab, name).is_empty()) == warned
}

test "without Lin, the hall has the same answer" {
  tab = open_tab("/")
  tab.click("Travelers")
  tab.click("Remove Lin")
  expect tab.texts(css(".margins strong")) == ["Maya", "Jonas"]
  expect headline(tab) == "Mount it 105 cm high, tilted 20°"
  expect tab.has_text(css(".answer p"), " at 3 of the mount's 45 settings.")
}

test "Remove takes away just the traveler that it names, wherever they're listed" {
  travelers: List<Traveler> = [sam, tia, Traveler { ..sam, name: "Uma" }]
  tab = open_with(Plan { ..fixed_at(at(140, 0)), travelers })
  tab.click("Travelers")
  name = travelers[each(0..3)].name
  tab.click("Remove {name}")
  expect saved_plan(tab).travelers == travelers.filter(it => it.name != name)
}

test "a traveler is added with the figures of the kind that was chosen" {
  set_time_limit(120s)
  kinds: List<(Text, Posture, List<Text>)> = [
    ("Wheelchair user", :seated, ["118", "66", "25"]),
    ("Tall adult", :standing, ["178", "84", "20"]),
    ("Short adult", :standing, ["140", "63", "15"]),
    ("Average adult", :standing, ["160", "74", "18"]),
    ("Child", :standing, ["122", "56", "12"]),
  ]

  expect kinds.size == Build.all.size
  tab = open_tab("/")
  tab.click("Travelers")
  for (name, posture, figures) in kinds {
    tab.click("Add a traveler")
    tab.click(css("[role=menuitem]", text: name))
    expect tab.value(field(name, "Posture")) == posture.name
    expect ["Eye height (cm)", "Reach (cm)", "Gap (cm)"].map(it => tab.value(field(name, it)))
      == figures
  }
}
