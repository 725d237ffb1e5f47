import ./samples { everywhere, place_at }

test "a place that's recorded twice keeps its first name" {
  var book = Travelogue(1)
  book.record(Sighting { place: place_at(0), view: everywhere })
  before = copy book
  book.record(Sighting { place: place_at(0), view: everywhere.grown(5) })
  expect book == before and book.entries.size == 1
}

test "a place that's partly out of view isn't recorded" {
  var book = Travelogue(1)
  book.record(Sighting { place: place_at(1000), view: everywhere })
  book.record(Sighting { place: place_at(999), view: everywhere })
  expect book.entries.map(entry => entry.place) == [place_at(999)]
}

test "a name that's taken gives way to the next suggestion, and then to a number" {
  var book = Travelogue(1)
  book.record(Sighting { place: place_at(0), view: everywhere })
  taken = book.entries[0].name
  expect book.unused_name([taken, "Spare"]) == "Spare"
  expect book.unused_name([taken]) == "{taken} No. 2"
}

test "a thousand lakes get a thousand names, with no need for numbers" {
  var book = Travelogue(1)
  for x in 0..1000 {
    book.record(Sighting { place: place_at(x), view: everywhere })
  }

  expect Set.of(book.entries.map(entry => entry.name)).size == 1000
  expect not book.entries.any(entry => entry.name.contains("No. "))
}

test "a saved book reads back, unless it's been made to share a name" {
  var book = Travelogue(1)
  for x in [0, 10] {
    book.record(Sighting { place: place_at(x), view: everywhere })
  }

  saved = json.encode(book)
  expect json.try_decode<Travelogue>(saved) == book
  expect json.try_decode<Travelogue>(saved.replace(book.entries[0].name, book.entries[1].name))
    is none
}

// The name that a lake gets in this book, if `gift` is waiting.
fn lake_name(take book: Travelogue, gift: Gift?, is_glimpse: Bool = false) -> Text {
  book.record(Sighting { place: place_at(0), view: everywhere, is_glimpse, gift })
  book.entries[book.entries.size - 1].name
}

test "a given name goes to its kind of place, unless that's only noted in passing" {
  (book, gift) = (Travelogue(1), Gift { kind: :lake, name: "Loch Bea" })
  expect lake_name(book, gift) == "Loch Bea"
  expect lake_name(book, gift, is_glimpse: true) == lake_name(book, none)
  expect lake_name(book, Gift { ..gift, kind: :lake_island }) == lake_name(book, none)
}

test "he keeps clear of a name that's waiting or has been used, however it's typed" {
  his = names.suggest(1, place_at(0))
  gift = Gift { kind: :peak, name: each(his[0], his[0].upper_ascii()) }
  var book = Travelogue(1)
  expect lake_name(book, gift) == his[1]
  book.record(Sighting { place: place_at(10, :peak), view: everywhere, gift })
  expect book.entries[0].name == gift.name and lake_name(book, none) == his[1]
}

test "a given name isn't used twice" {
  gift = Gift { kind: :lake, name: "Loch Bea" }
  var book = Travelogue(1)
  book.record(Sighting { place: place_at(10), view: everywhere, gift })
  expect lake_name(book, gift) == names.suggest(1, place_at(0))[0]
}

test "given names change nothing in a book but names" (rows: List<(Bool, Bool, u8, Gift?)>) {
  var plain = Travelogue(1), gifted = Travelogue(1)
  for index, (is_peak, is_glimpse, size, gift) in rows {
    place = place_at(index, if is_peak { :peak } else { :lake }, size % 4)
    plain.record(Sighting { place, view: everywhere, is_glimpse })
    gifted.record(Sighting { place, view: everywhere, is_glimpse, gift })
  }

  expect gifted.entries.map(entry => Entry { ..entry, name: "" })
    == plain.entries.map(entry => Entry { ..entry, name: "" })
  expect json.try_decode<Travelogue>(json.encode(gifted)) == gifted
}
