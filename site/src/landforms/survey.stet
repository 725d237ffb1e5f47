import ../land/grid { Area, Cell }
import ../land/ground { Ground }
import ./gorges { gorge_at, is_bottom_of_gorge, is_gorge }
import ./peninsulas { is_peninsula, peninsulas_in }
import ./place { Kind, Place }
import ./relief { crater_at, is_bottom_of_crater, is_crater, is_pass, is_peak, pass_at, peak_at }
import ./waters { body_at, is_lake_or_island }

// No test looks further than this from an anchor.
pub const reach = 32

pub spec fn is_real(ground: Ground, place: Place) -> Bool {
  opaque

  match place.kind {
    :peak => is_peak(ground, place)
    :pass => is_pass(ground, place)
    :crater => is_crater(ground, place)
    :gorge => is_gorge(ground, place)
    :peninsula => is_peninsula(ground, place)
    :lake | :island | :lake_island | :nested_pond => is_lake_or_island(ground, place)
  }
}

spec fn is_listed(places: [Place], kind: Kind, anchor: Cell) -> Bool {
  any place in places { place.kind == kind and place.anchor == anchor }
}

// If the cell is the bottom of a gorge or a crater, that's among the places.
spec fn accounts_for(ground: Ground, places: [Place], cell: Cell) -> Bool {
  (if is_bottom_of_gorge(ground, cell) { is_listed(places, :gorge, cell) })
    and if is_bottom_of_crater(ground, cell) { is_listed(places, :crater, cell) }
}

// Every place that's anchored in `area`. No test knows what's in view or what has been surveyed
// already, so a place comes out the same from whichever side it's approached.
pub fn survey(ground: Ground, area: Area) -> List<Place> {
  require ground.area.covers(area.grown(reach))
  claim every place in result { area.has(place.anchor) and is_real(ground, place) }
  claim every cell: Cell {
    if area.has(cell) { accounts_for(ground, result, cell) }
  }

  peninsulas_in(ground, area) + area.cells().flat_map(cell => places_at(ground, cell))
}

fn places_at(ground: Ground, cell: Cell) -> List<Place> {
  claim every place in result { place.anchor == cell and is_real(ground, place) }
  claim accounts_for(ground, result, cell)

  var places = List<Place>()
  if body_at(ground, cell) is some(body) { places.push(body) }
  if peak_at(ground, cell) is some(peak) { places.push(peak) }
  if pass_at(ground, cell) is some(pass) { places.push(pass) }
  if gorge_at(ground, cell) is some(gorge) { places.push(gorge) }
  if crater_at(ground, cell) is some(crater) { places.push(crater) }
  places
}
