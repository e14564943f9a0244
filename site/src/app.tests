import test_tabs { css, open_tab, wait }
import ./fixtures { at, fixed_at, hall, sam, simple, tia }
import ./page_helpers { answer, enter, headline, link_to, open_example, open_with }
import ./plan { Light, Mount, Plan, Screen, Shelf, Traveler }
import ./units { cm }

with test_tabs

test "README.md's example runs as it's shown" {
  tab = open_tab("/")
  expect answer(tab) == [
    "Mount it 105 cm high, tilted 20°",
    "Everyone listed can see and touch the whole screen without glare at 3 of the mount's 45 "
      + "settings. This one has the most room to spare.",
  ]

  enter(tab, "Shelf depth (cm)", "36")
  expect answer(tab) == [
    "No setting on this mount suits everyone",
    "The closest is 115 cm high, tilted 10°. It leaves out Maya.",
  ]

  expect tab.texts(css(".answer li")) == ["Maya can't reach the top corners: 7.7 cm short."]
  wait(1s)
  expect tab.is_visible(
    "Change its depth from 36 cm to 29 cm, and mount the screen 110 cm high, tilted 10°."
  )
  tab.click("Apply: A shallower shelf")
  expect headline(tab) == "Mount it 110 cm high, tilted 10°"
}

test "an example and the choice of units last through a reload" {
  tab = open_tab("/")

  // The next hole up passes too, but there Maya is only about 1° clear of the glare.
  expect headline(tab) == "Mount it 105 cm high, tilted 20°"
  open_example(tab, "A deep bag shelf")
  tab.click("in")
  tab.reload()
  expect tab.texts(css(".answer strong")) == ["It leaves out Maya."]
  expect tab.attribute("in", "aria-pressed") == "true"
}

test "the twelfth traveler counts in every part of the page" {
  set_time_limit(120s)
  others = List.filled_by(11, i => Traveler { ..tia, name: "Tia {i}" })
  tab = open_with(Plan {
    ..simple,
    shelf: Shelf { depth: 20 * cm, height: 116 * cm },
    mount: Mount { holes: [140 * cm, 145 * cm], stops: [0] },
    travelers: others + [sam],
  })

  // The others would pick 145 cm. Sam's arm is at 132 cm when it gets to the screen.
  troubles: List<Text> = [
    "Sam can't reach the top corners: 7.1 cm short.",
    "The shelf is in Sam's way: 2.0 cm too low.",
  ]

  expect tab.texts(css(".answer p"))
    == ["The closest is 140 cm high, tilted 0°. It leaves out Sam."]
  expect tab.texts(css(".answer li")) == troubles and tab.texts(css(".troubles li")) == troubles
  expect tab.texts(css(".badge")) == ["Leaves out Sam"]
  expect tab.texts(css(".margin.unmet")) == ["7.1 cm short", "2.0 cm too low"]
  expect tab.texts(css(".left-out")) == ["Sam is left out", "Sam is left out"]
  expect tab.count(css(".lineup .figure")) == 12 and tab.count(css(".side-view .eye")) == 12
  expect tab.count(css(".side-view .shelf.unmet")) == 1 and tab.count(css(".dot.passes")) == 0
}

test "six travelers have six colors, and a seventh has the first's, wherever they're shown" {
  set_time_limit(120s)
  long = "ABCDEFGHIJKLMNOPQRSTUVWXYZ"
  added: List<Text> = ["Ada", "Bo", "Cy", long]
  travelers = hall.travelers + added.map(name => Traveler { ..hall.travelers[1], name })
  tab = open_tab(link_to(Plan { ..hall, travelers }))
  expect headline(tab) == "Mount it 105 cm high, tilted 20°"
  tab.click("Travelers")
  colors: List<List<Text>> = [["Maya", long], ["Lin"], ["Jonas"], ["Ada"], ["Bo"], ["Cy"]]
  for color, names in colors {
    expect tab.texts(css(".lineup .person-{color}")) == names
    expect tab.texts(css(".margins .person-{color}")) == names
    expect tab.count(css(".traveler.person-{color}")) == names.size
    expect names.all(it => tab.count(css(".traveler.person-{color}[aria-label='{it}']")) == 1)

    // The large picture lists them from the tallest down, and shortens a long name.
    expect tab.texts(css(".side-view .person-{color} .name"))
      == names.reversed().map(it => it.replace(long, "ABCDEFGHIJKLMNOPQRSTUVWX…"))
  }
}

test "the largest plan is drawn, and fits a phone" {
  set_time_limit(120s)
  tab = open_with(Plan {
    screen: Screen { width: 15000, height: 15000 },
    shelf: Shelf { depth: 10000, height: 15000 },
    mount: Mount {
      holes: List.filled_by(60, i => 3000 + 19000 * i / 59),
      stops: List.filled_by(60, i => 12000 * i / 59 - 3000),
    },
    light: Light { distance: 200000, height: 200000, width: 50000 },
    view_limit: 8500,
    shoulder_drop: 4000,
    travelers: List.filled_by(12, i => Traveler {
      ..sam,
      name: "A traveler, number {i}",
      eye_height: 6000 + i * 1500,
      gap: 100,
    }),
  })

  tab.resize(360, 740)
  expect tab.count(css(".dot")) == 3600 and tab.count(css(".margin")) == 60
  expect not tab.overflows_horizontally(css("html"))
}

test "random use doesn't break the page" {
  set_time_limit(120s)
  open_tab("/").run_random_steps(80)
}

test "a long name fits a phone, wherever it's shown" {
  set_time_limit(120s)

  // A field takes 24 letters, and a link any number.
  long = Traveler { ..sam, name: "W".repeat(each(24, 200)) }
  tab = open_with(Plan { ..fixed_at(at(140, 0)), travelers: [long, tia] })
  tab.resize(360, 740)
  expect not tab.overflows_horizontally(css("html"))
}
