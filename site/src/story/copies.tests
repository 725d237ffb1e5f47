import ./gifts { Gift }
import ./samples { everywhere, place_at }
import ./travelogue { Sighting }

fn book_of(seed: Seed, places: [Int]) -> Travelogue {
  var book = Travelogue(seed)
  for x in places {
    book.record(Sighting { place: place_at(x), view: everywhere })
  }

  book
}

const nothing = Set<Seed>()

test "the copy that's furthest on is the book, whichever it is" {
  (behind, latest) = (book_of(7, [1]), book_of(7, [1, 2, 3]))
  expect reopen([behind, latest], nothing) == latest and reopen([latest, behind], nothing) == latest
}

test "copies that have parted give the longer one, and then what only the other has" {
  expect reopen([book_of(7, [1, 4]), book_of(7, [1, 2, 3])], nothing) == book_of(7, [1, 2, 3, 4])
}

test "the first copy chooses the country, unless that book was thrown away" {
  copies = [book_of(7, [1]), book_of(8, [2, 3])]
  expect reopen(copies, nothing) == copies[0] and reopen(copies, Set.of([7])) == copies[1]
}

test "with no copy to go by, a book is begun in a country that hasn't been left" {
  expect reopen([], nothing) == Travelogue(2018)
  expect reopen([book_of(2018, [1])], Set.of([2018, 2019])) == Travelogue(2020)
}

// Adds a lake that's given this name.
fn with_name(take book: Travelogue, x: Int, name: Str) -> Travelogue {
  book.record(Sighting { place: place_at(x), view: everywhere, gift: Gift { kind: :lake, name } })
  book
}

test "a given name is kept when only the shorter copy has its place" {
  (shorter, longer) = (with_name(book_of(7, [1]), 4, "Loch Bea"), book_of(7, [1, 2, 3]))
  expect reopen([shorter, longer], nothing) == with_name(longer, 4, "Loch Bea")
}

test "if the copies gave one name to two places, the longer one's keeps it" {
  shorter = with_name(book_of(7, [1]), 4, each("Loch Bea", "loch bea"))
  longer = with_name(book_of(7, [1, 2]), 3, "Loch Bea")
  expect reopen([shorter, longer], nothing).entries == longer.entries + book_of(7, [4]).entries
}
