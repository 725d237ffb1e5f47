// The travelogue as the browser keeps it, which is shared by every tab.
import storage
import ./journey
import ./land/grid { Area }
import ./land/terrain { Seed }
import ./landforms/place { Place }
import ./story/travelogue { Travelogue }

// Everyone's first flight is over the same country, which has plenty to see at the start.
const first_seed = 2018

live saved =
  storage.slot("travelogue", Travelogue(first_seed), on.outside_change: journey.follow_book())

pub live log = @saved.value

// Another tab may just have begun a new book, and a place from the old country mustn't get into it.
pub fn record(seed: Seed, place: Place, view: Area) {
  @saved.change(newest => if newest.seed == seed { newest.record(place, view) })
}
