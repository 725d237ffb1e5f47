// The travelogue as the browser keeps it, which is shared by every tab.
import storage
import ./journey
import ./land/terrain { Seed }
import ./story/travelogue { Sighting, Travelogue }

// Everyone's first flight is over the same country, which has plenty to see at the start.
const first_seed = 2018

live saved =
  storage.slot("travelogue", Travelogue(first_seed), on.outside_change: journey.follow_book())

pub live log = @saved.value

// Another tab may just have begun a new book, and a place from the old country mustn't get into it.
pub fn record(seed: Seed, sightings: [Sighting]) {
  if sightings.all(sighting => @log.find(sighting.place) is not none) { return }
  @saved.change(newest => {
    if newest.seed != seed { return }
    for sighting in sightings { newest.record(sighting) }
  })
}

pub fn begin_another() {
  @saved.set(Travelogue(u32(Random.below(0x1_0000_0000))))
  journey.follow_book()
}
