// The travelogue as the browser keeps it, which is shared by every tab. It's saved as a text, which
// works even while the page is closing. But a crash can undo a minute of those saves, so each one
// is also copied to a spare.
import json
import storage
import ./journey
import ./land/terrain { Seed }
import ./legs
import ./naming
import ./spares { Shelf }
import ./story/copies { first_seed, reopen }
import ./story/travelogue { Sighting, Travelogue }
import ./unread

const key = "travelogue"

live saved = storage.slot(key, Travelogue(first_seed), on.outside_change: catch_up())

// A tab whose book is too big to save doesn't hear of other tabs' saves.
live discards = storage.watch(spares.thrown_away_folder, on.outside_change: open())

// The country of the book that has been checked against the spares.
var opened: Seed? = none

pub live is_open = @opened == @saved.value.seed

// Until it's open, what's saved may be only part of the book, or one that was thrown away.
pub live travelogue = if @is_open { @saved.value } else { Travelogue(first_seed) }

// What this tab has written in each country. A browser has no lock on its storage, so another tab
// that saves at the same moment can leave some of it out.
var written = Map<Seed, List<Sighting>>()

task open_at_start { open() }

action open() {
  restart if running

  shelf = await spares.read()
  await unread.load()
  var found = await read_spares(shelf)
  if await set_aside(unread.leftover_key, found) {
    _ = Storage.set(:local, unread.leftover_key, none)
  }

  @saved.read_again()
  is_set_aside = @saved.is_unreadable and await set_aside(key, found)

  // This is read last, since another tab may have saved during those waits.
  if json.try_decode<Travelogue>(Storage.get(:local, key) else "") is some(newest) {
    found.insert(0, newest)
  }

  book = reopen(found, shelf.thrown_away)
  for seed, _ in shelf.spares {
    if seed != book.seed { spares.throw_away(seed) }
  }

  // The slot would make a copy of its own, for which there may be no room.
  if is_set_aside { _ = Storage.set(:local, key, json.encode(book)) }
  @saved.read_again()
  if @saved.is_unreadable or @saved.value != book { @saved.set(book) }
  turn_to(book.seed)
  legs.erase(shelf.thrown_away)
}

fn read_spares(shelf: Shelf) -> List<Travelogue> {
  var books = List<Travelogue>()
  for seed, file in shelf.spares {
    if shelf.thrown_away.has(seed) { continue }
    if json.try_decode<Travelogue>(await Files.read_text(file) else "") is some(book) {
      books.push(book)
    } else {
      bytes = await Files.read_bytes(file) else []
      _ = await unread.keep(bytes, is_recovered: @saved.found?.seed == seed)
    }
  }

  books
}

// Returns true if there's a text under this key, and it can now be let go.
fn set_aside(damaged_key: Str, sound_spares: [Travelogue]) -> Bool {
  text = Storage.get(:local, damaged_key) else return false

  // A crash can bring back a text that has been dealt with, but then the next book has a spare.
  if not sound_spares.is_empty() and unread.has(text) { return true }
  await unread.keep(text, is_recovered: sound_spares.any(book => not book.entries.is_empty()))
}

fn turn_to(seed: Seed) {
  has_moved = @opened != seed
  @opened = seed
  if has_moved { journey.resume() }
  save_written()
  keep_spare()
}

pub fn record(seed: Seed, sightings: [Sighting]) {
  fresh = @travelogue.lacking(sightings)
  if fresh.is_empty() { return }
  @written.get_or_insert(seed, []).append(fresh)
  save_written()
  keep_spare()

  // That save may have gone over a text that was damaged while the page was open.
  if Storage.get(:local, unread.leftover_key) is not none { open() }
}

fn save_written() {
  if not @is_open { return }
  seed = @travelogue.seed
  missing = @travelogue.lacking(@written.get(seed) else return)
  if missing.is_empty() { return }

  // Another tab may just have begun a new book, and a place from the old country mustn't get in.
  @saved.change(newest => {
    if newest.seed != seed { return }
    for sighting in missing { newest.record(sighting) }
  })
}

fn keep_spare() {
  if @is_open { spares.keep(@travelogue) }
}

fn catch_up() {
  // A book that has been erased from the browser stays erased.
  if @saved.found is none and not @saved.is_unreadable {
    @written.clear()
    naming.drop()
    if @opened is some(seed) {
      spares.erase(seed)
      legs.erase(Set.of([seed]))
    }

    return open()
  }

  if not @is_open and not open.running { open() }
  save_written()
  keep_spare()
}

pub fn begin_another() {
  old_seed = @saved.value.seed
  spares.throw_away(old_seed)
  @saved.set(Travelogue(u32(Random.below(0x1_0000_0000))))
  turn_to(@saved.value.seed)
  legs.erase(Set.of([old_seed]))
}
