// Why the screen's two edges settle the shelf's rule for every point between them.
part of clearance

spec fn edges_clear(profile: Profile, from: Position, drop: Int) -> Bool {
  require from.ahead > profile.lip.ahead

  drop <= edge_clearance(profile.top, profile.lip, from)
    and drop <= edge_clearance(profile.bottom, profile.lip, from)
}

proof fn edges_decide(profile: Profile, from: Position, drop: Int) {
  require from.ahead > profile.lip.ahead
  claim profile.clears_every_point(from, drop) == edges_clear(profile, from, drop)

  lip = profile.lip
  prove every of_top: Size {
    every of_bottom: Size {
      if edges_clear(profile, from, drop) { profile.clears_point(from, drop, of_top, of_bottom) }
    }
  } by {
    between_edges(profile, from, drop, of_top, of_bottom)
  }

  prove profile.clears_point(from, drop, 1, 0) == is_in_wedge(profile.top, lip, from, drop)
  prove profile.clears_point(from, drop, 0, 1) == is_in_wedge(profile.bottom, lip, from, drop)
}

// What's clear is above two straight lines, so it has every point between any two of its points.
spec fn is_in_wedge(edge: Position, lip: Position, from: Position, drop: Int) -> Bool {
  height = edge.height - drop - lip.height
  height >= 0
    and height * (from.ahead - lip.ahead)
      >= max(lip.height - from.height, 0) * (lip.ahead - edge.ahead)
}

proof fn between_edges(profile: Profile, from: Position, drop: Int, of_top: Size, of_bottom: Size) {
  require from.ahead > profile.lip.ahead
  require is_in_wedge(profile.top, profile.lip, from, drop)
  require is_in_wedge(profile.bottom, profile.lip, from, drop)
  claim profile.clears_point(from, drop, of_top, of_bottom)
}
