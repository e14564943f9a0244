// Everything that the team enters. Heights are from the floor, and distances are from the pivot at
// the center of the screen, toward the traveler.
import json { Json }
import ./units { Limits, cm, degree }

pub const side_limits = Limits { low: 5 * cm, high: 150 * cm }
pub const depth_limits = Limits { low: 0, high: 100 * cm }
pub const shelf_limits = Limits { low: 0, high: 150 * cm }
pub const hole_limits = Limits { low: 30 * cm, high: 220 * cm }
pub const tilt_limits = Limits { low: -30 * degree, high: 90 * degree }
pub const light_distance_limits = Limits { low: -1000 * cm, high: 2000 * cm }
pub const light_height_limits = Limits { low: 200 * cm, high: 2000 * cm }
pub const light_width_limits = Limits { low: 1 * cm, high: 500 * cm }
pub const view_limits = Limits { low: 5 * degree, high: 85 * degree }
pub const eye_limits = Limits { low: 60 * cm, high: 230 * cm }
pub const reach_limits = Limits { low: 10 * cm, high: 150 * cm }
pub const gap_limits = Limits { low: 1 * cm, high: 100 * cm }
pub const drop_limits = Limits { low: 0, high: 40 * cm }

// These keep the search and the map quick enough to follow a drag.
pub const max_stops = 60
pub const max_travelers = 12

pub type Side = Int where side_limits.has(it)
pub type Depth = Int where depth_limits.has(it)
pub type ShelfHeight = Int where shelf_limits.has(it)
pub type Height = Int where hole_limits.has(it)
pub type Tilt = Int where tilt_limits.has(it)
pub type LightDistance = Int where light_distance_limits.has(it)
pub type LightHeight = Int where light_height_limits.has(it)
pub type LightWidth = Int where light_width_limits.has(it)
pub type ViewLimit = Int where view_limits.has(it)
pub type EyeHeight = Int where eye_limits.has(it)
pub type Reach = Int where reach_limits.has(it)
pub type Gap = Int where gap_limits.has(it)
pub type Drop = Int where drop_limits.has(it)

// The height of the screen's center, and how far it leans back from upright.
pub data Setting { height: Height, tilt: Tilt }

// The size of the touch area.
pub data Screen { width: Side, height: Side }

pub data Shelf { depth: Depth, height: ShelfHeight }

// A level strip that runs along the row of kiosks. Its distance is to its middle, and is negative
// if it's behind the kiosk.
pub data Light { distance: LightDistance, height: LightHeight, width: LightWidth }

pub data Mount { holes: List<Height>, stops: List<Tilt> }
  where 1 <= holes.size <= max_stops and 1 <= stops.size <= max_stops

pub fn Mount.offers(self, setting: Setting) -> Bool {
  claim result == any height in @holes {
    any tilt in @stops { setting == Setting { height, tilt } }
  }

  @holes.has(setting.height) and @stops.has(setting.tilt)
}

// Every hole with every tilt stop.
pub fn Mount.settings(self) -> List<Setting> {
  claim every setting in result { @offers(setting) }
  claim every height in @holes {
    every tilt in @stops { result.has(Setting { height, tilt }) }
  }

  // The page counts these, so none comes twice, even if a link repeats a hole.
  claim result.all_distinct(it => it)

  (heights, tilts) = (without_repeats(@holes), without_repeats(@stops))
  var settings = List<Setting>()
  for row, height in heights {
    // So far it has the rows that are done, whole and once each, and nothing else.
    invariant every it in settings { heights[..row].has(it.height) and tilts.has(it.tilt) }
    invariant every done in heights[..row] {
      every tilt in tilts { settings.has(Setting { height: done, tilt }) }
    }

    invariant settings.all_distinct(it => it)

    settings += tilts.map(tilt => Setting { height, tilt })
  }

  settings
}

fn without_repeats(items: [Int]) -> List<Int> {
  claim result.all_distinct(it => it)
  claim every item in items { result.has(item) }
  claim every item in result { items.has(item) }

  var kept = List<Int>()
  for item in items {
    if not kept.has(item) { kept.push(item) }
  }

  kept
}

pub type Posture = standing | seated

// `reach` is from the shoulder to the fingertip. `gap` is from the front of the kiosk back to the
// shoulder, which is straight below the eyes.
pub data Traveler { name: Text, posture: Posture, eye_height: EyeHeight, reach: Reach, gap: Gap }

// Choosing Seated keeps the measurements, so the page warns of this. It changes no answer.
pub fn Traveler.is_seated_at_standing_height(self) -> Bool {
  @posture == :seated and @eye_height > 140 * cm
}

pub data Plan {
  screen: Screen,
  shelf: Shelf,
  mount: Mount,
  light: Light,
  view_limit: ViewLimit,
  shoulder_drop: Drop,
  travelers: List<Traveler>,

  // The setting that the team wants. It outlasts edits, so it may be off the mount, or fail.
  choice: Setting? = none,
} where 1 <= travelers.size <= max_travelers

pub Plan is Json

// A link holds a plan as this text.
pub proof fn linked_plan_reads_back(plan: Plan) {
  claim json.try_decode<Plan>(json.encode(plan)) == plan
}
