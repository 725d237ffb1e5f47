// A spare copy of the book, and a mark for each book that has been thrown away. They're kept among
// the browser's files, which are on disk a moment after they're written.
//
// Each country has its own keys, so a window that hasn't heard of a new book can't write over it.
import browser
import json
import ./land/terrain { Seed }
import ./story/travelogue { Travelogue }

const folder = "book/"
const spare_folder = "book/spare/"
pub const thrown_away_folder = "book/thrown-away/"

// Each of `countries` has a spare, which is either sound or damaged unless its book was thrown
// away.
pub data Shelf {
  thrown_away: Set<Seed>,
  countries: List<Seed> = [],
  sound: List<Travelogue> = [],
  damaged: Map<Seed, List<u8>> = Map(),
}

var is_unavailable = false
var has_write_failed = false

pub live has_failed = @is_unavailable or @has_write_failed

pub fn read() -> Shelf {
  listing = await Storage.files(folder)
  @is_unavailable = listing is none
  files = listing else []

  marks = files.filter_map(((key, _)) => seed_in(key, thrown_away_folder))
  var shelf = Shelf { thrown_away: Set.of(marks) }
  for (key, file) in files {
    seed = seed_in(key, spare_folder) else continue
    shelf.countries.push(seed)
    if shelf.thrown_away.has(seed) { continue }
    match json.try_decode<Travelogue>(await Files.read_text(file) else "") {
      some(book) => shelf.sound.push(book)
      none => shelf.damaged[seed] = await Files.read_bytes(file) else []
    }
  }

  shelf
}

fn seed_in(key: Str, prefix: Str) -> Seed? { Seed.of(try (try key.strip_prefix(prefix)).to_int()) }

pub action keep(book: Travelogue) {
  overlap if running

  // A spare that couldn't be looked at may have more in it than this.
  if @is_unavailable { return }
  file = File([json.encode(book)], "travelogue.json")
  @has_write_failed = not await Storage.set_file("{spare_folder}{book.seed}", file)
}

pub action throw_away(seed: Seed) {
  overlap if running

  @has_write_failed = not await Storage.set_file("{thrown_away_folder}{seed}", File([""], ""))
  erase(seed)
}

pub action erase(seed: Seed) {
  overlap if running

  _ = await Storage.set_file("{spare_folder}{seed}", none)
}
