// The travelogue as the browser keeps it, which is shared by every tab.
import storage
import ./journey
import ./land/terrain { Seed }
import ./story/travelogue { Sighting, Travelogue }

// Everyone's first flight is over the same country, which has plenty to see at the start.
const first_seed = 2018

live saved = storage.slot("travelogue", Travelogue(first_seed), on.outside_change: catch_up())

pub live log = @saved.value

// What this tab has written in each country. A browser has no lock on its storage, so another tab
// that saves at the same moment can leave some of it out.
var written = Map<Seed, List<Sighting>>()

pub fn record(seed: Seed, sightings: [Sighting]) {
  fresh = @log.lacking(sightings)
  @written.get_or_insert(seed, []).append(fresh)
  save_written()
}

fn save_written() {
  seed = @log.seed
  missing = @log.lacking(@written.get(seed) else return)
  if missing.is_empty() { return }

  // Another tab may just have begun a new book, and a place from the old country mustn't get in.
  @saved.change(newest => {
    if newest.seed != seed { return }
    for sighting in missing { newest.record(sighting) }
  })
}

fn catch_up() {
  // A book that has been erased from the browser stays erased.
  if @saved.found is none { @written.clear() }
  save_written()
  journey.follow_book()
}

pub fn begin_another() {
  @saved.set(Travelogue(u32(Random.below(0x1_0000_0000))))
  journey.follow_book()
}
