// The travelogue as the browser keeps it, which is shared by every tab. It's saved as a text, which
// works even while the page is closing. But a crash can undo a minute of those saves, so each one
// is also copied to a spare.
import json
import storage
import ./journey
import ./land/terrain { Seed }
import ./legs
import ./naming
import ./spares { Shelf }
import ./story/copies { first_seed, reopen }
import ./story/travelogue { Sighting, Travelogue }
import ./unread

pub const key = "travelogue"

live saved = storage.slot(key, Travelogue(first_seed), on.outside_change: catch_up())

// A tab whose book is too big to save doesn't hear of other tabs' saves.
live discards = storage.watch(spares.thrown_away_folder, on.outside_change: open())

// The country of the book that has been checked against the spares.
var opened: Seed? = none

pub live is_open = @opened == @saved.value.seed

// Until it's open, what's saved may be only part of the book, or one that was thrown away.
pub live travelogue = if @is_open { @saved.value } else { Travelogue(first_seed) }

// What this tab has written in each country. A browser has no lock on its storage, so another tab
// that saves at the same moment can leave some of it out.
var written = Map<Seed, List<Sighting>>()

task open_at_start { open() }

// Settles on a book from its text and its spares, once any that can't be read has been set aside.
action open() {
  restart if running

  shelf = await spares.read()
  is_text_set_aside = await set_aside_damage(shelf)

  // Nothing waits from here on, so no other tab's save can be heard in between.
  book = reopen(sound_copies(take shelf.sound), shelf.thrown_away)
  for seed in shelf.countries {
    if seed != book.seed { spares.throw_away(seed) }
  }

  store(book, is_text_set_aside)
  turn_to(book.seed)
  legs.erase(shelf.thrown_away)
}

// Returns true if the book's own text is damaged, and can now be saved over.
fn set_aside_damage(shelf: Shelf) -> Bool {
  await unread.load()
  for seed, bytes in shelf.damaged {
    _ = await unread.keep(bytes, is_recovered: @saved.found?.seed == seed)
  }

  await unread.set_aside_leftover(shelf.sound)
  @saved.read_again()
  @saved.is_unreadable and await unread.set_aside(key, shelf.sound)
}

// The text comes first, since it's the newest. It's read afresh, since the slot may not have heard
// of the latest save.
fn sound_copies(take copies: List<Travelogue>) -> List<Travelogue> {
  if json.try_decode<Travelogue>(Storage.get(:local, key) else "") is some(newest) {
    copies.insert(0, newest)
  }

  copies
}

fn store(book: Travelogue, is_text_set_aside: Bool) {
  // If the slot found the damaged text there, it would make a copy, for which there may be no room.
  if is_text_set_aside { _ = Storage.set(:local, key, json.encode(book)) }
  if @saved.is_unreadable or @saved.value != book { @saved.set(book) }
}

fn turn_to(seed: Seed) {
  has_moved = @opened != seed
  @opened = seed
  if has_moved { journey.resume() }
  save()
}

pub fn record(seed: Seed, sightings: [Sighting]) {
  fresh = @travelogue.lacking(sightings)
  if fresh.is_empty() { return }
  @written.get_or_insert(seed, []).append(fresh)
  save()

  // That save may have gone over a text that was damaged while the page was open.
  if unread.has_leftover() { open() }
}

// Brings the text up to date with what this tab has written, and the spare with the text.
fn save() {
  if @is_open { add_written() }

  // That may have turned up another tab's new book, which isn't open yet.
  if @is_open { spares.keep(@travelogue) }
}

fn add_written() {
  seed = @travelogue.seed
  missing = @travelogue.lacking(@written.get(seed) else return)
  if missing.is_empty() { return }

  // Another tab may just have begun a new book, and a place from the old country mustn't get in.
  @saved.change(newest => {
    if newest.seed != seed { return }
    for sighting in missing { newest.record(sighting) }
  })
}

fn catch_up() {
  // A book that has been erased from the browser stays erased.
  if @saved.found is none and not @saved.is_unreadable {
    @written.clear()
    naming.drop()
    if @opened is some(seed) {
      spares.erase(seed)
      legs.erase(Set.of([seed]))
    }

    return open()
  }

  if not @is_open and not open.running { open() }
  save()
}

pub fn begin_another() {
  old_seed = @saved.value.seed
  spares.throw_away(old_seed)
  @saved.set(Travelogue(u32(Random.below(0x1_0000_0000))))
  turn_to(@saved.value.seed)
  legs.erase(Set.of([old_seed]))
}
