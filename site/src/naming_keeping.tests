// What becomes of a given name among several windows, and after a crash.
import json
import test_tabs { css, wait }
import ./playing {
  Texts, click_cell, give_name, headline, hover_at_start, hover_in, kill_browser, saved_book,
  waiting_name,
}
import ./story/samples { everywhere, place_at }
import ./story/travelogue { Sighting, Travelogue }

with test_tabs

test "a name waits only in its own window, and the other learns it once it's used" {
  set_time_limit(2m)
  (mine, other) = (hover_at_start(), hover_at_start())
  give_name(mine, "Mount Alice", :peak)
  wait(1s)
  expect waiting_name(other) is none
  click_cell(other, 21, 6)
  click_cell(mine, 21, 6)
  expect headline(mine) == "Pebbleley Tor" and waiting_name(mine) == "Next peak: Mount Alice"
  click_cell(mine, -1, 10)
  wait(1s)
  expect other.texts(css(".entry h3")) == ["Mount Alice", "Pebbleley Tor"]
}

test "if two windows are given one name, the second says that it's taken and doesn't use it" {
  set_time_limit(2m)
  (first, second) = (hover_at_start(), hover_at_start())
  for tab in [first, second] { give_name(tab, "Mount Alice", :peak) }
  wait(1s)
  click_cell(first, 21, 6)
  wait(1s)
  expect waiting_name(second) == "The book already has a place called Mount Alice"
  click_cell(second, -1, 10)
  expect saved_book(second).entries.map(entry => entry.name) == ["Mount Alice", "Lanternwick Fell"]
  second.click("Take the name back")
  expect waiting_name(first) is none and waiting_name(second) is none
}

// A longer book than this window's, which lacks its places.
fn far_off_book() -> Travelogue {
  var book = Travelogue(2018)
  for x in [900, 910] {
    book.record(Sighting { place: place_at(x, :peak, 400), view: everywhere })
  }

  book
}

test "my name is put back when another window saves over it, and a newer one goes on waiting" {
  set_time_limit(2m)
  tab = hover_at_start()
  give_name(tab, "Mount Alice", :peak)
  wait(1s)
  click_cell(tab, 21, 6)
  alice = saved_book(tab).entries[0]
  has_newer = each(true, false)
  if has_newer { give_name(tab, "Mount Bea", :peak) }
  tab.store(:local, "travelogue", json.encode(far_off_book()))
  wait(1s)
  expect saved_book(tab).entries == far_off_book().entries + [alice] and alice.name == "Mount Alice"
  expect waiting_name(tab) == if has_newer { some("Next peak: Mount Bea") } else { none }
}

test "if another window names the same place at the same moment, my name waits for the next" {
  set_time_limit(2m)
  tab = hover_at_start()
  give_name(tab, "Mount Alice", :peak)
  wait(1s)
  click_cell(tab, 21, 6)
  tab.store(:local, "travelogue", json.encode(saved_book(tab)).replace("Mount Alice", "His Tor"))
  wait(1s)
  expect headline(tab) == "His Tor" and waiting_name(tab) == "Next peak: Mount Alice"
  click_cell(tab, -1, 10)
  expect headline(tab) == "Mount Alice" and waiting_name(tab) is none
}

test "my name survives a crash, even if the other copy of the book is longer and lacks it" {
  set_time_limit(2m)
  tab = hover_at_start()
  give_name(tab, "Mount Alice", :peak)
  wait(1s)
  click_cell(tab, 21, 6)
  alice = saved_book(tab).entries[0]
  wait(2s)
  var on_disk = Texts()
  on_disk["travelogue"] = each(none, some(json.encode(far_off_book())))
  restarted = hover_in(kill_browser(tab, on_disk))
  expect saved_book(restarted).entries.last() == alice and alice.name == "Mount Alice"
}

test "my name is used just once, even while the book can't be saved" {
  set_time_limit(2m)
  tab = hover_at_start()
  give_name(tab, "Mount Alice", :peak)
  wait(1s)
  tab.set_storage_full(true)
  click_cell(tab, 21, 6)
  expect headline(tab) == "Mount Alice" and waiting_name(tab) is none
  tab.set_storage_full(false)
  click_cell(tab, -1, 10)
  expect saved_book(tab).entries.map(entry => entry.name) == ["Mount Alice", "Lanternwick Fell"]
}

test "a name doesn't outlast a book that another window erases or throws away" {
  set_time_limit(2m)
  tab = hover_at_start()
  give_name(tab, "Mount Alice", :peak)
  wait(1s)
  if each(true, false) { click_cell(tab, 21, 6) } else { click_cell(tab, 5, 1) }
  tab.store(:local, "travelogue", each(none, some(json.encode(Travelogue(5)))))
  wait(1s)
  expect waiting_name(tab) is none and not tab.has_text(css("main"), "Alice")
}
