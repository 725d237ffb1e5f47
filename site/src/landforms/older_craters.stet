// An older book has the bounds of just the bottom of a crater. Its entry is kept as written, so the
// brim is found again whenever the place is drawn, tapped or flown back to.
import ../land/grid { Area }
import ../land/terrain { Seed, generate }
import ./place { Place }
import ./relief { crater_at }
import ./survey { reach }

// Any other place comes back as it is.
pub fn widen_older_crater(seed: Seed, place: Place) -> Place {
  if place.kind != :crater { return place }

  // Only a damaged book has a crater that isn't there.
  crater_at(generate(seed, Area.around(place.anchor, reach)), place.anchor) else place
}
