import ../land/grid { Area }
import ../land/ground { Ground }
import ./gorges { gorge_at }
import ./peninsulas { peninsulas_in }
import ./place { Place }
import ./relief { crater_at, pass_at, peak_at }
import ./waters { body_at }

// No test looks further than this from an anchor.
pub const reach = 32

// Every place that's anchored in `area`. No test knows what's in view or what has been surveyed
// already, so a place comes out the same from whichever side it's approached.
pub fn survey(ground: Ground, area: Area) -> List<Place> {
  require ground.area.covers(area.grown(reach))

  var places = peninsulas_in(ground, area)
  for cell in area.cells() {
    if body_at(ground, cell) is some(body) { places.push(body) }
    if peak_at(ground, cell) is some(peak) { places.push(peak) }
    if pass_at(ground, cell) is some(pass) { places.push(pass) }
    if gorge_at(ground, cell) is some(gorge) { places.push(gorge) }
    if crater_at(ground, cell) is some(crater) { places.push(crater) }
  }

  places
}
