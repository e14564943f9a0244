// Plans to start from. The people in them are made up.
import ./plan { Light, Mount, Plan, Screen, Shelf, Traveler }
import ./units { cm, degree }

pub table Example | title: Str {
  check_in_hall   | "Check-in hall"
  coarse_mount    | "A mount with few holes"
  bag_shelf       | "A deep bag shelf"
  high_ceiling    | "A high ceiling"
}

const check_in_hall = Plan {
  screen: Screen { width: 34 * cm, height: 27 * cm },
  shelf: Shelf { depth: 22 * cm, height: 80 * cm },
  mount: Mount {
    holes: [90, 95, 100, 105, 110, 115, 120, 125, 130].map(it => it * cm),
    stops: [0, 10, 20, 30, 40].map(it => it * degree),
  },
  light: Light { distance: 90 * cm, height: 270 * cm, width: 60 * cm },
  view_limit: 50 * degree,
  shoulder_drop: 20 * cm,
  travelers: [
    Traveler { name: "Maya", posture: :seated, eye_height: 115 * cm, reach: 65 * cm, gap: 24 * cm },
    Traveler {
      name: "Lin",
      posture: :standing,
      eye_height: 146 * cm,
      reach: 64 * cm,
      gap: 14 * cm,
    },
    Traveler {
      name: "Jonas",
      posture: :standing,
      eye_height: 182 * cm,
      reach: 88 * cm,
      gap: 28 * cm,
    },
  ],
}

pub fn Example.plan(self) -> Plan {
  match self {
    :check_in_hall => check_in_hall
    :coarse_mount => Plan {
      ..check_in_hall,
      mount: Mount { holes: [95 * cm, 125 * cm], stops: [0, 15 * degree, 30 * degree] },
    }
    :bag_shelf => Plan { ..check_in_hall, shelf: Shelf { depth: 36 * cm, height: 80 * cm } }
    :high_ceiling => Plan {
      ..check_in_hall,
      light: Light { distance: 450 * cm, height: 600 * cm, width: 120 * cm },
    }
  }
}
