import ./fixtures { at, sam, simple, tia }
import ./plan { Light, Plan }

test "reach and viewing angle are measured to the far corners" {
  kiosk = Kiosk(simple, at(120, 0))

  // hypot(20, 30, 40) is 53.852 cm.
  expect examine(kiosk, sam, :reach) == Finding { need: :reach, spare: 614, end: :top }
  expect examine(kiosk, tia, :reach) == Finding { need: :reach, spare: 1614, end: :bottom }

  // atan(hypot(20, 50) / 40) is 53.40°.
  expect examine(kiosk, tia, :sight) == Finding { need: :sight, spare: -840, end: :bottom }
  expect examine(kiosk, tia, :shelf).spare == 3000
}

test "glare is measured from the screen's edge to the nearer end of the light's image" {
  // That end is atan(180 / 160) up, which is 48.37°, and the top edge is atan(10 / 40), or 14.04°.
  found = examine(Kiosk(simple, at(120, 0)), sam, :glare)
  expect found == Finding { need: :glare, spare: 3433, end: :top }
}

test "a light behind the screen is nowhere near glaring" {
  plan = Plan { ..simple, light: Light { ..simple.light, distance: -10000 } }
  found = examine(Kiosk(plan, at(120, 0)), sam, :glare)
  expect found.spare is none and found.is_met()
}

test "a reflection can also miss below the screen" {
  // Sam's mirror image sees the bottom edge at 110.94°, and the light's nearer end at 74.38°.
  found = examine(Kiosk(simple, at(120, 60)), sam, :glare)
  expect found.end == :bottom and found.spare is some(3654..=3657)
}

test "only the part of a light that's in front of the glass counts" {
  // At 45°, the plane of the glass meets the ceiling 180 cm behind the pivot.
  light = Light { ..simple.light, distance: -18500 }
  (back, front) = Kiosk(simple, at(120, 45)).pose.lit_ends(light)
  expect back.x.is_near(-18000.0, 0.001) and front.x == -16500.0
}
