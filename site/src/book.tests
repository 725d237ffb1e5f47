import json
import test_tabs { BrowserTab, css, wait }
import ./land/grid { Area, Cell }
import ./land/terrain
import ./landforms/place { Kind, Place }
import ./landforms/real_places { places_anchored_in }
import ./landforms/relief
import ./maps/figures
import ./maps/insets { Inset }
import ./playing {
  as_read, click_cell, drag_geese, headline, hover_at_start, hover_with_book, saved_book, spoken,
}
import ./story/plain_words { plain_comparison, plain_postscript, plain_record }
import ./story/samples { everywhere, place_at }

with test_tabs

// This was saved when craters were measured only near their floors, and an island could have
// peninsulas.
const older_book = `{"seed": 2018, "entries": [`
  + `{"name": "Cousin Horace’s Eggcup", "is_glimpse": false, "place": {"kind": "crater", "size": 136,`
  + `"anchor": {"x": -19, "y": 16}, "spot": {"x": -19, "y": 16}, "facing": {"x": 0, "y": 0},`
  + `"bounds": {"left": -25, "top": 10, "right": -13, "bottom": 22}},`
  + `"view": {"left": -32, "top": -22, "right": 33, "bottom": 22}},`
  + `{"name": "Ploverdale Point", "is_glimpse": false, "place": {"kind": "peninsula", "size": 59,`
  + `"anchor": {"x": 473, "y": -71}, "spot": {"x": 476, "y": -77}, "facing": {"x": 0, "y": -1},`
  + `"bounds": {"left": 472, "top": -84, "right": 480, "bottom": -70}},`
  + `"view": {"left": 444, "top": -99, "right": 509, "bottom": -55}}]}`

test "an older book opens as written, and flying back to a place doesn't enter it again" {
  set_time_limit(4m)
  tab = hover_with_book(older_book)
  before = saved_book(tab).entries
  expect tab.texts(css(".entry h3")) == ["Ploverdale Point", "Cousin Horace’s Eggcup"]
  expect tab.texts(css(".entry .facts")) == ["No. 2 · peninsula · 59 ha", "No. 1 · crater · 136 m"]

  entry = before[each(0, 1)]
  tab.click("Fly back to {entry.name}")
  wait(4s)
  expect spoken(tab)
    .starts_with("There is dear old {entry.name} again! At {as_read(entry.place.amount())}")
  expect tab.count(css(".pen")) == 1

  // He greets it once, and then writes up all that he saw there.
  wait(5s)
  expect headline(tab) != entry.name
  drag_geese(tab, 0, -40)
  tab.reload()
  after = saved_book(tab).entries
  expect after.size > 2 and after[..2] == before
  expect after.count(other => other.place.spot == entry.place.spot) == 1
}

test "an older crater is drawn to its brim" {
  set_time_limit(2m)
  floor = Cell { x: -19, y: 16 }
  ground = terrain.generate(2018, Area.around(floor, 32))
  eggcup = relief.crater_at(ground, floor) else panic("there's no crater")

  tab = hover_with_book(older_book)
  tab.click("Fly back to Cousin Horace’s Eggcup")
  wait(4s)
  small_map = css("[aria-label='Map of Cousin Horace’s Eggcup'] .figure")
  expect tab.attribute(small_map, "d") == Inset(2018, eggcup).figure
  expect tab.attribute(css(".pen"), "d") == figures.figure(ground, eggcup, eggcup.bounds)
}

test "the geese fly back to where all of an older crater shows, and he stops if any of it goes" {
  set_time_limit(2m)

  // Its water would reach 22 cells south of its floor, which is as far as he can see.
  floor = Cell { x: 231, y: -49 }
  place = Place {
    kind: :crater,
    anchor: floor,
    spot: floor,
    bounds: Area.around(floor, 6),
    size: 100,
  }

  var book = Travelogue(6)
  book.record(Sighting { place, view: Area.around(floor, 22) })
  name = book.entries[0].name

  tab = hover_with_book(json.encode(book))
  tab.click("Fly back to {name}")
  wait(2s)
  drag_geese(tab, 0, -8)
  expect headline(tab) == name
  drag_geese(tab, 0, -1)
  expect headline(tab) != name
}

test "a place in an older book answers a click, even if the survey no longer finds it" {
  tab = hover_with_book(older_book)
  wait(1s)
  click_cell(tab, 0, 0)
  expect spoken(tab).starts_with("There is dear old Ploverdale Point again!")
}

// Sixty places that are all far from the start. The first and last are peaks, and the first was
// only noted in passing.
fn long_book(first_peak: Int, last_peak: Int) -> Travelogue {
  rows = [(Kind.peak, first_peak)]
    + List.filled_by(58, index => (Kind.pass, 200 + index * 7 % 58))
    + [(Kind.peak, last_peak)]
  var book = Travelogue(2018)
  for index, (kind, size) in rows {
    book.record(Sighting {
      place: place_at(900 - 10 * index, kind, size),
      view: everywhere,
      is_glimpse: index == 0,
    })
  }

  book
}

test "his speech, the entries, the field guide and the download all go by the whole book" {
  set_time_limit(8m)
  (first_peak, last_peak, verdict) = each(
    (1300, 1240, "my 2nd highest peak, 47 m short of"),
    (1200, 1240, "the highest peak so far, beating"),
  )
  tab = hover_with_book(json.encode(long_book(first_peak, last_peak)))
  wait(1s)
  click_cell(tab, 21, 6)
  entries = saved_book(tab).entries
  expect entries.size == 61 and spoken(tab).contains("At 1,253 m it is {verdict}")
  expect spoken(tab).contains(as_read(plain_comparison(entries[60], entries)))

  // Only the newest few entries are drawn.
  words = tab.texts(css(".entry .words"))
  drawn = List.filled_by(words.size, row => 60 - row)
  expect words.size >= 2
  for row, index in drawn {
    expect words[row].contains(as_read(plain_comparison(entries[index], entries[..index])))
  }

  expect tab.texts(css(".postscript"))
    == drawn.filter_map(index => plain_postscript(entries, index)).map(as_read)

  tab.click("Field guide")
  facts = tab.texts(css(".facts"))
  expect facts[Int(Kind.peak)] == "3 in the book" and facts[Int(Kind.pass)] == "58 in the book"
  expect tab.texts(css(".postscript"))
    == Kind.all.filter_map(kind => plain_record(entries, kind)).map(as_read)

  tab.click("Download the travelogue")
  wait(2s)
  articles = tab.downloads()[0].text().split_text("<article>").list()
  for index, entry in entries {
    expect articles[index + 1].contains(plain_comparison(entry, entries[..index]))
    expect articles[index + 1].contains("<em>{plain_postscript(entries, index) else ""}</em>")
  }
}

// Saves what another tab would, if it added a far-off peak without having seen the latest save.
fn save_over(tab: BrowserTab, take stale: Travelogue, is_heard: Bool = true) {
  stale.record(Sighting { place: place_at(900, :peak, 400), view: everywhere })
  tab.store(:local, "travelogue", json.encode(stale), is_heard: is_heard)
}

test "a place stays in the book when another window saves at the same moment" {
  set_time_limit(2m)
  tab = hover_at_start()
  wait(6s)
  save_over(tab, Travelogue(2018))
  wait(1s)
  expect headline(tab) == "Pebbleley Tor" and saved_book(tab).entries.size == 2
}

test "whichever of its saves another window misses, the book ends up with all that both wrote" {
  set_time_limit(4m)
  tab = hover_at_start()
  wait(1s)
  var saves: List<Travelogue> = [Travelogue(2018)]
  click_cell(tab, 21, 6)
  saves.push(saved_book(tab))

  // The next save has places that went by, as well as the one that he's asked about.
  drag_geese(tab, 19, -9)
  click_cell(tab, 0, 0)
  saves.push(saved_book(tab))

  // A window that doesn't hear of the other's save finds it when it next has something to write.
  save_over(tab, saves[each(0..3)], is_heard: each(true, false))
  wait(9s)
  after = saved_book(tab).entries
  expect saves[2].entries.size > 2 and saves[2].entries.filter(entry => not after.has(entry)) == []
  expect after.any(entry => entry.place.anchor.x == 900)
}

test "a book that's thrown away in another window doesn't get its places back" {
  set_time_limit(2m)
  tab = hover_at_start()
  wait(6s)
  peak = saved_book(tab).entries[0]
  tab.store(:local, "travelogue", each(none, some(json.encode(Travelogue(5)))))
  wait(9s)
  after = saved_book(tab).entries
  expect after.size > 0 and not after.any(entry => entry.place == peak.place)
}

test "an older entry's island is an open-water island, and flying back doesn't enter it again" {
  set_time_limit(4m)
  around = Area.around(Cell { x: 71, y: -33 }, 22)
  island = places_anchored_in(around).first_where(place => place.spot == around.middle())
    else panic("there's no island")
  var book = Travelogue(2018)
  for index in 0..13 {
    book.record(Sighting { place: place_at(900 - 10 * index, :peak, 400), view: everywhere })
  }

  book.record(Sighting { place: island, view: everywhere })
  expect json.encode(book).contains(`"kind":"island"`)
  tab = hover_with_book(json.encode(book))
  expect tab.texts(css(".entry .facts"))[0] == "No. 14 · open-water island · 66 ha"
  tab.click("Fly back to Fenneldown Island")
  wait(4s)
  expect spoken(tab).starts_with("There is dear old Fenneldown Island again!")
  expect saved_book(tab).entries.count(entry => entry.place.is_same(island)) == 1

  entries = tab.screen()
  tab.click("Field guide")
  tab.click("Download the travelogue")
  wait(2s)
  for words in [entries, tab.screen(), tab.downloads()[0].text()] {
    expect words.contains("open-water island") and not words.lower_ascii().contains("offshore")
  }
}
