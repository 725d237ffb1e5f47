import json
import test_tabs { BrowserTab, css, wait }
import vectors { vec2 }
import ../chart_reading { open_chart }
import ../landforms/place { Kind }
import ../playing { book_a, hold_key, hover_at_start, hover_with_book, saved_book, spoken }
import ../story/samples { everywhere, place_at }
import ../story/travelogue { Sighting, Travelogue }

with test_tabs

fn pin(name: Str) -> Text { css(".chart-pin[aria-label='{name}']") }

test "each entry has its mark at its true position, and what isn't in the book has none" {
  set_time_limit(2m)
  tab = hover_with_book(book_a())
  chart = open_chart(tab)
  expect chart.total() == 6
  chart.close_in_on(19, -2)
  expect chart.total() == 5 and tab.count(css(".count")) == 0

  sheet = tab.bounding_box(css(".chart"))
  for entry in saved_book(tab).entries[1..] {
    mark = tab.bounding_box(pin(entry.name))
    middle = vec2(mark.x + mark.width / 2.0 - sheet.x, mark.y + mark.height / 2.0 - sheet.y)
    expect (middle - chart.pixel(entry.place.spot.x, entry.place.spot.y)).length() < 1.5
    expect tab.has_text(pin(entry.name), "★") == (entry.name == "Pebbleley Tor")
    expect tab.texts(css(".place-name")).has(entry.name)
  }
}

test "the marks are just the matches, including one that another window writes" {
  tab = hover_with_book(book_a())
  chart = open_chart(tab)
  tab.type("Search by name", " TOR ")
  expect chart.total() == 2 and tab.texts(css(".subtitle")) == ["2 of 6 places"]

  var saved = saved_book(tab)
  tab.click("Clear")
  tab.type("Kind", "Peaks")
  for (x, kind) in [(900, Kind.peak), (-900, Kind.lake)] {
    saved.record(Sighting { place: place_at(x, kind, 400), view: everywhere })
  }

  tab.store(:local, "travelogue", json.encode(saved))
  wait(100ms)
  expect chart.total() == 4
}

test "on a crowded chart, no mark, count or name overlaps another" {
  set_time_limit(2m)
  tab = hover_at_start()
  hold_key(tab, "right", 10s)
  chart = open_chart(tab)
  expect chart.total() == saved_book(tab).entries.size and chart.total() > 15
  for _ in 0..2 {
    boxes = tab.bounding_boxes(css(".chart-pin, .place-name"))
    expect tab.count(css(".place-name")) > 2
    expect boxes.all(box => boxes.count(other => other.overlaps(box)) == 1)
    tab.click("Zoom in")
  }
}

test "a count zooms in, and at the closest zoom lists its places" {
  set_time_limit(2m)
  var saved = Travelogue(2018)
  for (x, kind) in [(0, Kind.peak), (0, Kind.pass), (50, Kind.peak)] {
    saved.record(Sighting { place: place_at(x, kind), view: everywhere })
  }

  tab = hover_with_book(json.encode(saved))
  chart = open_chart(tab)
  tab.click(pin("3 places"))
  expect chart.total() == 3 and tab.count(css(".chart-card")) == 0
  tab.click(pin("2 places"))
  expect chart.pixels_a_km() == 160.0 and tab.count(css(".chart-card")) == 0
  tab.click(pin("2 places"))
  expect tab.texts(css(".choice small")) == ["No. 2 · pass · 20 m", "No. 1 · peak · 20 m"]
  tab.click(saved.entries[0].name)
  expect tab.texts(css(".chart-card h3")) == [saved.entries[0].name]
  tab.click("Close")
  expect tab.count(css(".chart-card")) == 0
}

test "a drag that starts on a mark doesn't choose it, and a click on its name does" {
  tab = hover_with_book(book_a())
  _ = open_chart(tab)
  tab.hover(pin("Puddlebeck Island"))
  tab.pointer_down()
  tab.point_at(css(".sheet"), 300.0, 200.0)
  tab.pointer_up()
  expect tab.count(css(".chart-card")) == 0
  tab.click(css(".place-name", text: "Puddlebeck Island"))
  expect tab.texts(css(".chart-card h3")) == ["Puddlebeck Island"]
}

fn tab_to(tab: BrowserTab, target: Str) {
  for _ in 0..12 {
    if tab.is_focused(target) { return }
    tab.press("tab")
  }

  panic("the keyboard can't reach it")
}

test "a place's entry is shown, and flies back to it, by a finger on a phone or by keyboard alone" {
  set_time_limit(2m)
  tab = hover_with_book(book_a())
  (island, fly_back) = (pin("Puddlebeck Island"), css(".chart-card .fly-back"))
  is_phone = each(true, false)
  if is_phone {
    tab.resize(390, 780)
    tab.tap("Chart")
    tab.tap(island)
  } else {
    tab.press("shift+tab")
    tab.press("enter")
    tab_to(tab, island)
    tab.press("enter")
  }

  expect tab.texts(css(".chart-card .facts")) == ["No. 1 · open-water island · 4 ha"]
  if is_phone {
    tab.tap(fly_back)
  } else {
    tab_to(tab, fly_back)
    tab.press("enter")
  }

  expect tab.count(css(".chart")) == 0
  wait(3s)
  expect spoken(tab).starts_with("There is dear old Puddlebeck Island again!")
  chart = open_chart(tab)
  expect chart.passes("flight-back", 12, -4) and chart.passes("flight-back", 40, -273)
}
