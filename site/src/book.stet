// The travelogue as the browser keeps it, which is shared by every tab. It's saved as a text, which
// works even while the page is closing. But a crash can undo a minute of those saves, so each one
// is also copied to a spare.
import json
import storage
import ./journey
import ./land/terrain { Seed }
import ./spares
import ./story/copies { first_seed, reopen }
import ./story/travelogue { Sighting, Travelogue }

const key = "travelogue"

live saved = storage.slot(key, Travelogue(first_seed), on.outside_change: catch_up())

// A tab whose book is too big to save doesn't hear of other tabs' saves.
live discards = storage.watch(spares.thrown_away_folder, on.outside_change: open())

// The country of the book that has been checked against the spares.
var opened: Seed? = none

pub live is_open = @opened == @saved.value.seed

// Until it's open, what's saved may be only part of the book, or one that was thrown away.
pub live log = if @is_open { @saved.value } else { Travelogue(first_seed) }

// What this tab has written in each country. A browser has no lock on its storage, so another tab
// that saves at the same moment can leave some of it out.
var written = Map<Seed, List<Sighting>>()

task open_at_start { open() }

action open() {
  restart if running

  shelf = await spares.read()
  var found = List<Travelogue>()
  for _, file in shelf.spares {
    found.push(json.try_decode<Travelogue>(await Files.read_text(file) else continue) else continue)
  }

  // This is read last, since another tab may have saved during those waits.
  if json.try_decode<Travelogue>(Storage.get(:local, key) else "") is some(text) {
    found.insert(0, text)
  }

  book = reopen(found, shelf.thrown_away)
  for seed, _ in shelf.spares {
    if seed != book.seed { spares.throw_away(seed) }
  }

  @saved.read_again()
  if @saved.value != book { @saved.set(book) }
  turn_to(book.seed)
}

fn turn_to(seed: Seed) {
  has_moved = @opened != seed
  @opened = seed
  if has_moved { journey.resume() }
  save_written()
  keep_spare()
}

pub fn record(seed: Seed, sightings: [Sighting]) {
  fresh = @log.lacking(sightings)
  if fresh.is_empty() { return }
  @written.get_or_insert(seed, []).append(fresh)
  save_written()
  keep_spare()
}

fn save_written() {
  if not @is_open { return }
  seed = @log.seed
  missing = @log.lacking(@written.get(seed) else return)
  if missing.is_empty() { return }

  // Another tab may just have begun a new book, and a place from the old country mustn't get in.
  @saved.change(newest => {
    if newest.seed != seed { return }
    for sighting in missing { newest.record(sighting) }
  })
}

fn keep_spare() {
  if @is_open and @saved.found is not none { spares.keep(@log) }
}

fn catch_up() {
  // A book that has been erased from the browser stays erased.
  is_erased = @saved.found is none and not @saved.is_unreadable
  if is_erased {
    @written.clear()
    if @opened is some(seed) { spares.erase(seed) }
  }

  if is_erased or not @is_open { return open() }
  save_written()
  keep_spare()
}

pub fn begin_another() {
  spares.throw_away(@saved.value.seed)
  @saved.set(Travelogue(u32(Random.below(0x1_0000_0000))))
  turn_to(@saved.value.seed)
}
