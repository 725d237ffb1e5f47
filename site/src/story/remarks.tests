import ../land/grid { Area }
import ./plain_words { plain_comparison, plain_postscript, plain_record }
import ./samples { everywhere, log_of, place_at }
import ./travelogue { Sighting }

const log = log_of([
  ("Alder", :lake, 50),
  ("Birch", :lake, 90),
  ("Crag", :peak, 1200),
  ("Dew", :lake, 20),
  ("Elm", :lake, 45),
  ("Fern", :lake, 90),
  ("Gulf", :gorge, 300),
  ("Hump", :peak, 450),
  ("Inch", :gorge, 301),
])

test "each entry is compared with all that came before it" {
  expect List.filled_by(log.size, index => comparison(log[index].place, log[..=index])) == [
    "At 50\u{a0}ha it is the only lake I have met.",
    "At 90\u{a0}ha it is the largest lake so far, beating Alder by 40\u{a0}ha.",
    "At 1,200\u{a0}m it is the only peak I have met.",
    "At 20\u{a0}ha it is the smallest lake so far, 30\u{a0}ha smaller than Alder.",
    "At 45\u{a0}ha it is my 3rd largest lake, 5\u{a0}ha short of Alder.",
    "At 90\u{a0}ha it is an exact match for Birch.",
    "At 300\u{a0}m it is the only gorge I have met.",
    "At 450\u{a0}m it is the lowest peak so far, 750\u{a0}m lower than Crag.",
    "At 301\u{a0}m it is the deepest gorge so far, beating Gulf by 1\u{a0}m.",
  ]
}

test "an entry keeps its words, but a reunion takes account of all that came later" {
  expect as_written(log, 0)
    == "Look, a lake, right below us! I name it Alder. At 50\u{a0}ha it is the only lake I have met. I could be in that. I merely mention it."
  expect reunion(log[0], log, 0).words
    == "There is dear old Alder again! At 50\u{a0}ha it is my 3rd largest lake, 40\u{a0}ha short of Birch. It hasn’t changed a bit."
}

test "he says that he wished for a place only if he did" {
  granted = List.filled_by(log.size, index => as_written(log, index).contains("I wished for"))
  expect granted == [false, false, true, false, false, false, false, false, false]
}

test "what he says aloud is what's written down" {
  var book = Travelogue(1)
  for index, place in [place_at(0), place_at(10, size: 30)] {
    book.record(Sighting { place, view: everywhere })
    expect speech(:discovery(place), 0, book).words == as_written(book.entries, index)
  }
}

test "bearings are taken from the middle of the view" {
  (x, y, expected) = each(
    (104, 96, "right below us"),
    (120, 92, "to the east"),
    (120, 91, "to the northeast"),
    (98, 70, "to the north"),
    (90, 110, "to the southwest"),
  )
  place = Place { ..place_at(0), spot: Cell { x, y } }
  entry = Entry { place, name: "Alder", view: Area.around(Cell { x: 100, y: 100 }, 40) }
  expect as_written([entry], 0).starts_with("Look, a lake, {expected}!")
}

expect request(:to_beat(log[2])) == "a peak higher than 1,200\u{a0}m"

expect [2, 3, 4, 11, 12, 21, 113].map(ordinal)
  == ["2nd", "3rd", "4th", "11th", "12th", "21st", "113th"]

expect as_written([Entry { ..log[0], is_glimpse: true }], 0)
  == "Noted in passing. At 50\u{a0}ha it is the only lake I have met."

test "a postscript owns up when a record has been matched or beaten" {
  expect postscript(log[..5], 1) == "★ The largest lake in the book."
  expect postscript(log, 1) == "P.S. No longer! It is now an exact match for Fern."
  expect postscript(log, 2) == "★ The highest peak in the book."
  expect [0, 3, 4, 5, 6].all(index => postscript(log, index) is none)

  later = log_of([
    ("A", :lake, 50), ("B", :lake, 60), ("C", :lake, 40), ("D", :lake, 75), ("E", :lake, 30),
  ])
  expect postscript(later, 1)
    == "P.S. No longer! It is now my 2nd largest lake, 15\u{a0}ha short of D."
  expect postscript(later, 2)
    == "P.S. No longer! It is now my 4th largest lake, 10\u{a0}ha short of A."
}

// Checks all that's said and written about each entry, both as it's added and once the book is
// full.
fn check_words(sightings: [(Kind, Int, Bool)]) {
  var book = Travelogue(1), written = List<Text>()
  for index, (kind, size, is_glimpse) in sightings {
    book.record(Sighting { place: place_at(index, kind, size), view: everywhere, is_glimpse })
    written.push(as_written(book.entries, index))
    expect written[index].contains(plain_comparison(book.entries[index], book.entries))
  }

  for index, entry in book.entries {
    expect as_written(book.entries, index) == written[index]
    expect postscript(book.entries, index) == plain_postscript(book.entries, index)
    for topic in [Topic.discovery(entry.place), :reunion(entry.place)] {
      remark = speech(topic, index, book)
      expect remark.headline == entry.name and remark.words.contains(entry.name)
      expect remark.words.contains(plain_comparison(entry, book.entries))
    }
  }

  for kind in Kind.all {
    expect record_note(book.entries, kind) == plain_record(book.entries, kind)
  }
}

test "every order of four places is put into the right words, for every kind" {
  set_time_limit(2m)
  kind = each(Kind.all)
  sizes = [5, 6, 40, 1300]
  for order in 0..256 {
    check_words([1, 4, 16, 64].map(digit => (kind, sizes[order / digit % 4], false)))
  }
}

// With two kinds and twelve sizes, places often tie and records often fall.
type Sight { is_first_kind: Bool, size: Int where 1 <= it <= 12, is_glimpse: Bool }
type Sights = List<Sight> where it.size <= 30

test "a mixed book is put into the right words" (first: Kind, second: Kind, sights: Sights) {
  set_time_limit(2m)
  check_words(sights.map(sight => {
    (if sight.is_first_kind { first } else { second }, sight.size.pow(3), sight.is_glimpse)
  }))
}

test "a long book is put into the right words, down to its 124th largest lake" {
  set_time_limit(2m)
  check_words(List.filled_by(125, index => (Kind.lake, 12 + index * 37 % 125, index % 3 == 0)))
}

test "he doesn't say that an island has no neighbors, when it nearly touches another" {
  pair = [0, 4].map(x => Entry { place: place_at(x, :island), name: "Isle {x}", view: everywhere })
  expect not as_written(pair, 1).contains("No neighbors")
}

// No landform's test tells the sea from a wide lake, or looks at what else is near a place.
const unknowable = """
  offshore inshore sea seas seaside ocean oceans marine salt salty tide tides
  neighbor neighbors alone lonely isolated remote solitary
  """

test "none of his lines, about any kind, claims the sea or tells what's near a place" {
  kind = each(Kind.all)
  var book = Travelogue(1), said: List<Text> = [kind.heading, patter.longings(kind)]
  for turn in 0..24 {
    place = place_at(turn, kind, 20 + turn * 7 % 11)
    book.record(Sighting { place, view: everywhere, is_glimpse: turn >= 12 })
    entry = book.entries[turn]
    for topic in [Topic.discovery(place), :reunion(place), :plea, :cut_off] {
      remark = speech(topic, turn, book)
      said.append([remark.headline, remark.words])
    }

    said.append([caption(entry, turn), request(:sight(kind)), request(:to_beat(entry))])
  }

  letters =
    said.join(" ").lower_ascii().bytes.map(byte => if byte is 'a'..='z' { byte } else { ' ' })
  words = Set.of(letters.utf8_lossy().words().list().map(word => Text(word)))
  expect unknowable.words().list().filter(word => words.has(word)) == []
}
