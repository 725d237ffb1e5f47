import json
import test_tabs { BrowserTab, css, wait }
import ../flight/flight
import ../flight/viewport
import ../land/grid { Area }
import ../landforms/place { Kind }
import ../landforms/real_places { places_wholly_in }
import ../maps/paths { is_inside, loop_count, numbers_in }
import ../playing {
  click_at, click_cell, drag_geese, headline, hover_over, hover_with_book, land_shift, pixel_at,
  saved_book, spoken,
}
import ../story/travelogue { Sighting, Travelogue }

with test_tabs

// The geese hover over the middle of `view`, with just these places in the book.
fn hover_among(named: [Place], view: Area, window: (Int, Int), seed: u32 = 2018) -> BrowserTab {
  var book = Travelogue(seed)
  for place in named { book.record(Sighting { place, view }) }
  tab = hover_with_book(json.encode(book), window)
  wait(1s)
  tab
}

fn pin_at(spot: Cell, scale: Int) -> Text {
  (left, top) = (spot.x * scale + scale / 2, spot.y * scale + scale / 2)
  ".pin[style*='left: {left}px'][style*='top: {top}px']"
}

// In a real browser, `hover` fails if something else is drawn over its target.
test "the name of a lake is on top of the geese that hover over it" {
  tab = hover_over(Cell { x: 19, y: -9 })
  wait(1s)
  click_cell(tab, 0, 0)
  drag_geese(tab, 0, 1)
  name = css(".pin .name", text: "Lake Copperstow")
  expect tab.bounding_box(name).overlaps(tab.bounding_box(css(".geese:not(.shadow) .passenger")))
  tab.hover(name)
}

test "nothing covers a place's question mark or its name, when the geese are right over it" {
  set_time_limit(4m)
  spot = places_wholly_in(Area { left: -32, top: -22, right: 32, bottom: 22 })[each(0..7)].spot
  tab = hover_over(spot)
  wait(1s)
  pin = pin_at(spot, 13)
  tab.hover(css("{pin} .unnamed"))
  click_cell(tab, 0, 0)
  tab.hover(css("{pin} .name"))
  expect tab.texts(css("{pin} .name")) == [headline(tab)]
}

test "on a phone, the name of the first pass isn't written across the gorge's question mark" {
  set_time_limit(2m)
  view = Area.around(Cell { x: 0, y: 0 }, 20)
  tab = hover_among(places_wholly_in(view).filter(place => place.kind == :pass), view, (390, 664))
  name = tab.bounding_box(css(".pin .name"))
  marks = tab.bounding_boxes(css(".unnamed"))
  expect marks.size >= 3 and marks.filter(mark => mark.overlaps(name)) == []
}

test "whatever has been named, and however small the map, nothing covers a question mark" {
  set_time_limit(4m)
  window = each((320, 568), (390, 664), (844, 390))
  screen = viewport.Viewport(window)
  view = screen.view(flight.middle_of(Cell { x: 0, y: 0 }))
  kinds: List<Kind> = each([:peak, :gorge], [:pass, :lake, :lake_island])
  places = places_wholly_in(view)
  tab = hover_among(places.filter(place => kinds.has(place.kind)), view, window)
  unnamed = places.filter(place => not kinds.has(place.kind))
  expect tab.count(css(".unnamed")) == unnamed.size
  for place in unnamed {
    tab.hover(css("{pin_at(place.spot, screen.scale)} .unnamed"))
  }
}

// Clicks this share of the way along the target, from its left.
fn click_along(tab: BrowserTab, target: Str, share: F64) {
  box = tab.bounding_box(target)
  click_at(tab, target, box.width * share, box.height / 2.0)
}

test "on a phone, a click on the start of a lake's name asks about the lake" {
  set_time_limit(2m)
  view = Area.around(Cell { x: 10, y: -9 }, 22)
  tab = hover_among(places_wholly_in(view).filter(place => place.kind == :lake), view, (390, 664))
  click_along(tab, css(".pin .name", text: "Lake Copperstow"), 0.05)
  expect headline(tab) == "Lake Copperstow"
}

test "a lake and a gorge that are marked on one cell can each be asked about" {
  set_time_limit(2m)
  view = Area.around(Cell { x: -40, y: 58 }, 22)
  lake =
    places_wholly_in(view, seed: 6).filter(place => place.kind == :lake and place.spot.x == -40)
  tab = hover_among(lake, view, (1280, 800), seed: 6)
  click_along(tab, css("{pin_at(view.middle(), 13)} .unnamed"), 0.5)
  expect spoken(tab).contains("it is the only gorge")
}

test "every question mark, and each end of every name, answers for its own place" {
  set_time_limit(4m)
  window = each((390, 800), (1280, 800))
  screen = viewport.Viewport(window)
  view = screen.view(flight.middle_of(Cell { x: 8, y: -4 }))
  places = places_wholly_in(view)
  tab = hover_among(places[..1], view, window)
  for place in places[1..] {
    click_along(tab, css("{pin_at(place.spot, screen.scale)} .unnamed"), 0.5)
    expect saved_book(tab).entries.last() is some(entry) and entry.place == place
  }

  for share in [0.05, 0.95] {
    for entry in saved_book(tab).entries {
      click_along(tab, css(".pin .name", text: entry.name), share)
      expect headline(tab) == entry.name
    }
  }
}

test "a click on the name of a lake that's partly out of view turns the geese toward it" {
  set_time_limit(2m)
  view = Area.around(Cell { x: 19, y: 0 }, 30)
  tab = hover_among(places_wholly_in(view).filter(place => place.kind == :lake), view, (1280, 800))
  click_along(tab, css(".pin .name", text: "Lake Copperstow"), 0.05)
  expect headline(tab) == "Ah, there you are."

  // The middle of the lake is due north.
  start = land_shift(tab)
  tab.click("Fly on")
  wait(2s)
  expect land_shift(tab).0 == start.0 and land_shift(tab).1 > start.1
}

test "a drag that starts on a question mark moves the land, and doesn't ask about it" {
  set_time_limit(2m)
  tab = hover_over(Cell { x: 21, y: 6 })
  wait(1s)
  start = land_shift(tab)
  tab.point_at(css("{pin_at(Cell { x: 21, y: 6 }, 13)} .unnamed"), 10.0, 10.0)
  tab.pointer_down()
  tab.point_at(css(".sky"), pixel_at(0, 0).x + 100.0, pixel_at(0, 0).y)
  wait(1s)
  tab.pointer_up()
  expect land_shift(tab).0.is_near(start.0 + 100.0, 1.0)

  // Nor is it asked about at the next click, on empty ground.
  click_cell(tab, 30, 20)
  expect headline(tab) == "Ah, there you are."
}

test "a gorge has one red outline on the map, in its entry and in the download" {
  set_time_limit(2m)
  (x, y, depth) = each((5, 1, 427), (-97, -10, 525))
  tab = hover_over(Cell { x, y })
  wait(1s)
  click_cell(tab, 0, 0)
  wait(1s)
  expect spoken(tab).contains("At {depth} m it is the only gorge")
  expect (headline(tab) == "Mossford Ravine") == (x == 5)
  expect loop_count(tab.attribute(css(".pen"), "d") else "") == 1
  small_map = css("[aria-label='Map of {headline(tab)}'] .figure")
  expect loop_count(tab.attribute(small_map, "d") else "") == 1

  tab.click("Download the travelogue")
  wait(1s)
  figures = tab.downloads()[0].text().split_text(`class="figure" d="`).list()
  expect figures.size == 3 and loop_count(figures[2].cut('"').0) == 1
}

test "a gorge that encloses something has one red outline, with one ring inside it" {
  set_time_limit(2m)
  (x, y, depth) = each((548, 110, 522), (381, -185, 178))
  tab = hover_over(Cell { x, y })
  wait(1s)
  click_cell(tab, 0, 0)
  expect spoken(tab).contains("At {depth} m it is the only gorge")
  loops = (tab.attribute(css(".pen"), "d") else "").split('Z').list()
  [outline, ring, ""] = loops[..] else panic("there should be two loops")
  expect numbers_in(ring).chunks(2).all(point => is_inside(outline, point[0], point[1]))
}
