// Answers a tap on the map.
import ./flight/flight { Vector, middle_of }
import ./journey
import ./landforms/older_craters { widen_older_crater }
import ./landforms/place { Place }
import ./layout
import ./narration
import ./surveying

// A tap on the ground asks about a place whose mark is within this many cells.
const reach = 5.0

// Asks about the place whose mark or name was tapped, or else the nearest one. If he can't see all
// of any such place, the geese turn that way.
pub fn answer(pixel: Vector, mark: Place?) {
  point = layout.screen.point_at(journey.geese.position, pixel)
  marked: List<Place> = if mark is some(place) { [place] } else { marked_near(point) }
  meant = marked.map(place => widen_older_crater(surveying.country.seed, place))
  in_view = meant.filter(place => journey.in_view.covers(place.bounds))
  match in_view.min_by(place => distance(place, point)) {
    some(place) => narration.ask_about(place)
    none if mark is none => journey.turn_toward(point)
    none => journey.turn_toward(middle_of(meant[0].bounds.middle()))
  }
}

// An older book may name a place that the survey doesn't find.
fn marked_near(point: Vector) -> List<Place> {
  marked = surveying.country.places + surveying.named.map(entry => entry.place)
  marked.filter(place => distance(place, point) <= reach)
}

fn distance(place: Place, point: Vector) -> F64 { (middle_of(place.spot) - point).length() }
