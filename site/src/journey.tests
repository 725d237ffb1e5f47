import test_tabs { css, open_blank_tab, wait }
import ./land/grid { Area }
import ./landforms/real_places { places_wholly_in }
import ./playing {
  book_a, cell_pixels, click_at, click_cell, comes_to_rest, drag_geese, geese_position, headline,
  hold_key, hover_at_start, hover_over, hover_with_book, land_shift, saved_book, spoken, take_off,
  take_off_in,
}

with test_tabs

test "the geese fly by themselves, until they're told to hover" {
  tab = take_off()
  wait(3s)
  start = land_shift(tab)
  wait(1s)

  // With seven places to name they dawdle at 0.52 cells a second, which is half a cell to the east.
  expect land_shift(tab).0.is_near(start.0 - 0.5 * cell_pixels, 0.1)

  tab.click("Hover")
  expect comes_to_rest(tab)

  stopped = land_shift(tab)
  tab.click("Fly on")
  wait(2s)
  expect land_shift(tab).0 < stopped.0 - 5.0
}

test "he says hello, names what's in view one place at a time, and begs for more" {
  set_time_limit(2m)
  tab = hover_at_start()
  expect headline(tab) == "We’re off!"
  wait(6s)
  expect spoken(tab).starts_with(
    "Just what I wished for: a peak, to the east! I name it Pebbleley Tor. At 1,253 m it is the only peak I have met."
  )
  wait(8s)
  expect headline(tab) == "Cousin Horace’s Eggcup"
  wait(32s)
  expect spoken(tab).starts_with("My book still hasn’t a lake in it.")
  wait(8s)
  expect spoken(tab)
    .contains("At 1,200 m it is the lowest peak so far, 53 m lower than Pebbleley Tor.")
}

test "he stops talking about a place when it's flown out of view, or the window shrinks past it" {
  tab = hover_at_start()
  wait(6s)
  expect headline(tab) == "Pebbleley Tor"
  if each(true, false) {
    tab.key_down("left")
    wait(800ms)
  } else {
    tab.resize(500, 800)
  }

  expect headline(tab) == "Slow down! I had three more adjectives!"
}

test "a click on a place asks about it, and a second click doesn't name it twice" {
  tab = hover_at_start()
  wait(1s)  // The country is surveyed in the first moments.
  for _ in 0..2 {
    click_at(tab, css(".sky"), 190.0, 90.0)
    expect spoken(tab)
      .starts_with("Look, a peninsula, to the northwest! I name it Rumplestow Head.")
  }

  expect saved_book(tab).entries.size == 1
}

test "after a reload he remembers, and greets a place by the same name" {
  set_time_limit(8m)
  tab = hover_at_start()
  wait(80s)
  before = saved_book(tab)
  tab.reload()
  tab.click("Hover")
  expect spoken(tab).starts_with("I have named 7 places so far")
  wait(6s)
  expect spoken(tab).starts_with("There is dear old Cousin Horace’s Eggcup again!")
  expect saved_book(tab) == before
}

test "two tabs that fly at once write one book, with each place in it once" {
  set_time_limit(8m)
  (first, second) = (hover_at_start(), hover_at_start())
  wait(6s)
  expect headline(first) == "Pebbleley Tor" or headline(second) == "Pebbleley Tor"
  wait(80s)
  expect saved_book(first).entries.size == 7
}

test "he carries on, and remembers, when the browser can't save" {
  set_time_limit(2m)
  tab = hover_at_start()
  tab.set_storage_full(true)
  wait(54s)
  expect spoken(tab).contains("53 m lower than Pebbleley Tor")
}

test "after a fast flight, the book has every place along the way and no other" {
  set_time_limit(8m)
  tab = hover_at_start()
  wait(1s)
  hold_key(tab, "right", 25s)
  wait(11s)

  strip = Area { left: -32, top: -22, right: 500, bottom: 22 }
  passed = places_wholly_in(strip)
  logged = saved_book(tab).entries.filter(entry => entry.place.bounds.right <= strip.right)
  expect passed.size > 20 and logged.size == passed.size
  expect passed.filter(place => not logged.any(entry => entry.place == place)) == []
}

test "a question mark turns into a name, and the red line is drawn round the place" {
  tab = hover_at_start()
  wait(1s)
  expect tab.count(css(".unnamed")) == 7 and tab.count(css(".highlight")) == 0
  wait(5s)
  expect tab.count(css(".unnamed")) == 6 and tab.texts(css(".pin .name")) == ["Pebbleley Tor"]

  // The summit is 21 cells east and 6 south of the geese, who are in the middle of the map.
  (sky, ring) = (tab.bounding_box(css(".sky")), tab.bounding_box(css(".pen")))
  expect (ring.x + ring.width / 2.0).is_near(sky.x + sky.width / 2.0 + 21.0 * cell_pixels, 1.0)
  expect (ring.y + ring.height / 2.0).is_near(sky.y + sky.height / 2.0 + 6.0 * cell_pixels, 1.0)
}

test "left alone, he has time to describe what lies ahead, and notes the peninsula that's behind" {
  set_time_limit(2m)
  tab = take_off()
  wait(60s)
  seen = saved_book(tab).entries.map(entry => (entry.place.kind, entry.is_glimpse))
  expect seen.has((:pass, false)) and seen.has((:gorge, false)) and seen.has((:lake_island, false))
  expect seen.has((:peninsula, true))
}

test "the geese wait at the edge of his subject until he has finished" {
  tab = take_off()
  wait(7s)
  click_at(tab, css(".sky"), 145.0, 105.0)
  wait(7500ms)
  expect headline(tab) == "Rumplestow Head"
}

test "a crater south of the Eggcup is rightly called the shallower of the two" {
  set_time_limit(2m)
  tab = hover_at_start()
  wait(14s)
  expect headline(tab) == "Cousin Horace’s Eggcup"
  drag_geese(tab, -14, 28)
  click_cell(tab, 0, 0)
  expect headline(tab) == "Rambledale Hollow"
  expect spoken(tab).contains(
    "At 192 m it is the shallowest crater so far, 73 m shallower than Cousin Horace’s Eggcup."
  )
}

test "a crater isn't spoken of, or noted in passing, unless all its water would be in view" {
  set_time_limit(2m)

  // Its water would reach x = 168, and he sees 33 cells to the east.
  (x, is_whole) = each((134, false), (135, true))
  tab = hover_over(Cell { x, y: 81 })
  wait(1s)
  is_asked = each(true, false)
  if is_asked { click_cell(tab, 154 - x, 0) }
  expect spoken(tab).contains("At 142 m it is the only crater") == (is_whole and is_asked)

  drag_geese(tab, -30, 0)
  tab.reload()
  expect saved_book(tab).entries.any(entry => entry.place.anchor == Cell { x: 154, y: 81 })
    == is_whole
}

type Leaving = hide | close | reload

test "however and whenever the page is left, all that has gone by is saved" {
  set_time_limit(8m)
  tab = hover_at_start()

  // He's saying hello, or else describing the first peak. After a key, the geese are still
  // coasting.
  (time, is_by_key) = each((1s, false), (6s, false), (1s, true))
  wait(time)
  before = tab.texts(css(".tally"))
  if is_by_key {
    hold_key(tab, "right", 1s)
    wait(1s)
  } else {
    drag_geese(tab, 30, 0)
  }

  // He has written none of it down yet.
  expect tab.texts(css(".tally")) == before
  flown = if is_by_key { 20 } else { 30 }
  match each(Leaving.all) {
    :hide => tab.hide()
    :close => tab.close()
    :reload => tab.reload()
  }

  start = Area { left: -32, top: -22, right: 32, bottom: 22 }
  gone = places_wholly_in(start).filter(place => place.spot.x < start.left + flown)
  saved = saved_book(open_blank_tab())
  expect gone.size >= 2 and gone.filter(place => saved.find(place) is none) == []
  expect saved.entries.any(entry => entry.name == "Rumplestow Head" and entry.is_glimpse)
}

test "an island in a lake that's too wide to measure is an open-water island" {
  tab = hover_over(Cell { x: 40, y: -273 })
  wait(1s)
  click_cell(tab, 0, 0)
  expect spoken(tab).contains("At 4 ha it is the only open-water island I have met.")
  expect tab.texts(css(".entry h3"))[0] == "Puddlebeck Island"
}

test "an island in a lake that he can measure is a lake island" {
  tab = hover_over(Cell { x: 19, y: -14 })
  wait(1s)
  click_cell(tab, 0, 0)
  expect tab.texts(css(".entry h3"))[0] == "Quinceby Holm"
  expect tab.texts(css(".entry .facts"))[0] == "No. 2 · lake island · 30 ha"
}

test "if the browser asks for reduced motion, the geese hover from the start, and he still talks" {
  blank = open_blank_tab()
  blank.set_reduced_motion(true)
  tab = take_off_in(blank)
  start = land_shift(tab)
  wait(7s)
  expect tab.is_visible("Fly on") and land_shift(tab) == start
  expect headline(tab) == "Pebbleley Tor"
}

test "a flight back waits while the chart or the box for a name is open, and then goes on" {
  set_time_limit(2m)
  tab = hover_with_book(book_a())
  tab.click("Field guide")
  tab.click("Fly back to Puddlebeck Island")
  wait(300ms)
  on_the_way = geese_position(tab)
  expect -250.0 < on_the_way.y < -50.0

  tab.click(each("Chart", "Name one"))
  wait(10s)
  tab.press("escape")
  expect geese_position(tab) == on_the_way and headline(tab) == "About turn, geese!"
  wait(3s)
  expect spoken(tab).starts_with("There is dear old Puddlebeck Island again!")
}
