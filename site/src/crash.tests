import json
import test_tabs { BrowserTab, becomes_true, css, open_blank_tab, role, wait }
import ./playing {
  Texts, click_cell, drag_geese, headline, hover_at_start, hover_in, hover_with_book, kill_browser,
  saved_book, set_off, spoken, stored_texts,
}
import ./story/samples { everywhere, place_at }
import ./story/travelogue { Sighting, Travelogue }

with test_tabs

test "a long flight is all there after a crash, and his greeting counts it all" {
  set_time_limit(8m)
  tab = hover_at_start()
  tab.set_frame_rate(4)
  tab.key_down("right")
  wait(10s)
  while saved_book(tab).entries.size < 50 { wait(1s) }
  noted = saved_book(tab).entries
  wait(2s)
  tab.key_up("right")

  restarted = hover_in(kill_browser(tab, Texts()))
  entries = saved_book(restarted).entries
  expect entries.starts_with(noted)
  expect spoken(restarted).starts_with("I have named {entries.size} places so far")
}

test "places keep their numbers across a crash, and the flight resumes from the last" {
  set_time_limit(2m)
  tab = hover_at_start()
  wait(1s)
  click_cell(tab, 21, 6)
  click_cell(tab, 5, 1)
  drag_geese(tab, 0, -4)
  click_cell(tab, 19, -5)
  words = tab.texts(css(".entry .words"))
  wait(2s)

  restarted = hover_in(kill_browser(tab, Texts()))
  expect restarted.texts(css(".entry h3"))
    == ["Lake Copperstow", "Mossford Ravine", "Pebbleley Tor"]
  expect restarted.texts(css(".entry .facts")).map(facts => facts.first_bytes(5))
    == ["No. 3", "No. 2", "No. 1"]
  wait(1s)
  expect restarted.texts(css(".entry .words")) == words
  click_cell(restarted, 19, -5)
  expect spoken(restarted).starts_with("There is dear old Lake Copperstow again!")
}

// A book of country 7.
fn two_peaks() -> Travelogue {
  var book = Travelogue(7)
  for x in [900, 910] {
    book.record(Sighting { place: place_at(x, :peak, x), view: everywhere })
  }

  book
}

test "a crash doesn't bring back a book that was thrown away" {
  set_time_limit(2m)
  tab = hover_with_book(json.encode(two_peaks()))
  on_disk = stored_texts(tab)
  expect tab.texts(css(".entry h3")) == two_peaks().entries.reversed().map(entry => entry.name)
  set_off(tab)
  wait(2s)
  new_book = saved_book(tab)

  restarted = hover_in(kill_browser(tab, on_disk))
  expect headline(restarted) == "We’re off!" and restarted.count(css(".entry")) == 0
  expect saved_book(restarted) == new_book and restarted.count(role(:alert)) == 0
}

// He has only his greeting for the whole book, and the tally has only its size.
fn shows_all_or_nothing(tab: BrowserTab, book: Travelogue) -> Bool {
  count = book.entries.size.with_noun("place", "places")
  greeting = if book.entries.is_empty() { "In the fable" } else { "I have named {count} so far" }
  tab.texts(css(".lines p")).all(words => words.starts_with(greeting))
    and tab.texts(css(".tally")).all(tally => tally == count)
}

type Event = place_named | new_country | reloaded | crashed

test "whatever came before a crash, and however old the disk's texts, the book is as it was" {
  set_time_limit(8m)
  blank = open_blank_tab()
  blank.store(:local, "travelogue", each(none, some(json.encode(two_peaks()))))
  var history: List<Texts> = [stored_texts(blank)]
  var tab = hover_in(blank)

  events: List<Event> = each(
    [:place_named, :place_named],
    [:place_named, :crashed, :place_named],
    [:place_named, :new_country, :place_named],
    [:place_named, :new_country, :reloaded],
    [:place_named, :new_country, :crashed, :place_named, :new_country],
  )
  for event in events {
    match event {
      :place_named => {
        tally = tab.texts(css(".tally"))
        tab.click("Fly on")
        expect becomes_true(1m, () => tab.texts(css(".tally")) != tally)
        tab.click("Hover")
      }
      :new_country => set_off(tab)
      :reloaded => tab = hover_in(tab)
      :crashed => tab = hover_in(kill_browser(tab, history[0]))
    }

    wait(2s)
    history.push(stored_texts(tab))
  }

  book = saved_book(tab)
  for on_disk in history {
    restarted = kill_browser(tab, on_disk)
    always(() => shows_all_or_nothing(restarted, book), () => restarted.visit("/"))
    expect saved_book(restarted) == book and restarted.count(css(".lines p")) == 1
    tab = restarted
  }
}

test "two windows that open after a crash share the whole book, and enter no place twice" {
  set_time_limit(4m)
  tab = hover_at_start()
  wait(6s)
  on_disk = stored_texts(tab)
  wait(16s)
  before = saved_book(tab).entries

  (first, second) = (kill_browser(tab, on_disk), open_blank_tab())
  for window in [first, second] { _ = hover_in(window) }
  wait(80s)
  after = saved_book(first).entries
  expect before.size == 3 and after.starts_with(before) and after.size == 7
  expect [first, second].all(window => window.texts(css(".tally")) == ["7 places"])
}

test "a place that's saved as the page closes, too late for the spare, is still in the book" {
  set_time_limit(2m)
  tab = hover_with_book(json.encode(two_peaks()))
  var longer = two_peaks()
  longer.record(Sighting { place: place_at(920), view: everywhere })
  tab.close()
  expect saved_book(hover_with_book(json.encode(longer))) == longer
}

test "a book that's thrown away stays away, even if another window saves it at that moment" {
  set_time_limit(2m)
  tab = hover_with_book(json.encode(two_peaks()))
  set_off(tab)
  new_book = saved_book(tab)
  always(
    () => shows_all_or_nothing(tab, new_book),
    () => {
      tab.store_file("book/spare/7", json.encode(two_peaks()).bytes)
      tab.store(:local, "travelogue", json.encode(two_peaks()))
      wait(1s)
    },
  )
  expect saved_book(tab) == new_book and tab.texts(css(".tally")) == ["0 places"]
  expect tab.stored_file("book/spare/7") is none
}

test "a window that couldn't save follows another to a new country" {
  set_time_limit(2m)
  full = hover_at_start()
  wait(6s)
  full.set_storage_full(true)
  wait(8s)
  full.set_storage_full(false)
  other = hover_at_start()
  set_off(other)
  new_book = saved_book(other)
  wait(1s)
  expect full.texts(css(".tally")) == ["0 places"] and saved_book(full) == new_book
}

test "the page says so while it can't keep a spare" {
  set_time_limit(2m)
  tab = hover_at_start()
  tab.set_storage_full(true)
  wait(6s)
  expect tab.has_text(css(".risk"), "a crash may lose the newest entries")
  tab.set_storage_full(false)
  wait(8s)
  expect tab.count(css(".risk")) == 0
}

test "a book that's erased while the page is open doesn't come back from its spare" {
  tab = hover_with_book(json.encode(two_peaks()))
  tab.store(:local, "travelogue", none)
  wait(1s)
  tab.reload()
  expect headline(tab) == "We’re off!" and tab.count(role(:alert)) == 0
}
