import test_tabs { css, wait }
import vectors { vec2 }
import ../chart_reading { open_chart }
import ../playing {
  book_a, headline, hold_key, hover_at_start, hover_with_book, land_shift, saved_book, spoken,
  take_off,
}

with test_tabs

test "while the chart is open the geese wait and he names nothing, until Escape" {
  set_time_limit(2m)
  tab = take_off()
  wait(1s)
  before = land_shift(tab)
  chart = open_chart(tab)
  chart.close_in_on(100, 0)
  hold_key(tab, "right", 1s)
  wait(1m)
  expect tab.texts(css(".tally")) == ["0 places"] and tab.count(css(".sky")) == 0

  tab.press("escape")
  expect land_shift(tab).0.is_near(before.0, 2.0) and tab.is_focused("Chart")
  wait(5s)
  expect saved_book(tab).entries.size == 1 and headline(tab) == saved_book(tab).entries[0].name
}

test "he breaks off from a place while the chart is open, and takes it up again afterwards" {
  tab = hover_at_start()
  wait(6s)
  words = spoken(tab)
  tab.click("Chart")
  expect headline(tab) == "Ah, my chart!" and not spoken(tab).contains("Pebbleley")
  tab.click("Chart")
  expect headline(tab) == "Pebbleley Tor" and spoken(tab) == words
}

test "on each screen, the chart takes just the map's place, and its button is in reach" {
  (width, height) = each((320, 480), (390, 780), (844, 390), (900, 600))
  tab = hover_at_start()
  tab.resize(width, height)
  sky = tab.bounding_box(css(".sky"))
  tab.tap("Chart")
  expect tab.bounding_box(css(".chart")) == sky
    and not tab.overflows_horizontally(css(".title-bar"))
}

test "the mouse, a finger and the keys each pan it, zoom it and fit it again" {
  set_time_limit(2m)
  tab = hover_with_book(book_a())
  chart = open_chart(tab)
  (sheet, home, scale) = (css(".sheet"), chart.pixel(12, -4), chart.pixels_a_km())
  expect 20.0 < chart.pixel(8, -295).y < 100.0 and 496.0 < chart.pixel(45, 18).y < 576.0

  device = each("mouse", "finger", "keys")
  if device == "mouse" {
    tab.point_at(sheet, 200.0, 300.0)
    tab.pointer_down()
    tab.point_at(sheet, 287.1, 300.0)
    tab.pointer_up()
  } else if device == "finger" {
    tab.finger_down(sheet, 200.0, 300.0)
    tab.finger_move(sheet, 287.1, 300.0)
    tab.finger_up()
  } else {
    tab.press("left")
  }

  expect (chart.pixel(12, -4) - home - vec2(87.1, 0.0)).length() < 1.5
  if device == "finger" {
    tab.finger_down(sheet, 200.0, 300.0)
    tab.finger_down(sheet, 250.0, 300.0, finger: 2)
    tab.finger_move(sheet, 600.0, 300.0, finger: 2)
    for finger in [1, 2] { tab.finger_up(finger: finger) }
  } else {
    for _ in 0..6 {
      if device == "mouse" { tab.scroll_by(sheet, 0.0, -300.0) } else { tab.press("+") }
    }
  }

  expect chart.pixels_a_km() >= 50.0
  if device == "keys" { tab.press("0") } else { tab.click("Show all") }
  expect (chart.pixel(12, -4), chart.pixels_a_km()) == (home, scale)
}

test "the route is drawn where they flew, and a flight back is dashed" {
  set_time_limit(2m)
  tab = hover_with_book(book_a())
  before = open_chart(tab)
  expect before.pieces("route") == [] and before.pieces("flight-back") == []
  tab.click("Field guide")
  tab.click("Fly back to Puddlebeck Island")
  wait(4s)
  hold_key(tab, "right", 2s)
  wait(2s)

  chart = open_chart(tab)
  for (x, y) in [(12, -4), (26, -138), (40, -273)] { expect chart.passes("flight-back", x, y) }
  expect chart.passes("route", 60, -273) and chart.passes("route", 85, -273)
  expect not chart.passes("route", 26, -138) and not chart.passes("flight-back", 60, -273)
  expect tab.attribute(css(".flight-back"), "stroke-dasharray") == "6 7"
  expect tab.attribute(css(".route"), "stroke-dasharray") == "none"
}

test "Escape closes the chart wherever the focus is, and leaves the search as it was" {
  set_time_limit(2m)
  tab = hover_with_book(book_a())
  tab.type("Search by name", "island")
  for target in ["Search by name", "Zoom in", css(".chart-pin"), "Entries"] {
    tab.click("Chart")
    tab.hover(target)
    wait(1s)
    tab.press_in(target, "enter")
    tab.press("escape")
    expect tab.count(css(".chart")) == 0 and tab.value("Search by name") == "island"
  }
}

test "it zooms out only to half of its first scale, and opens at that first scale again" {
  set_time_limit(2m)
  tab = hover_with_book(book_a())
  chart = open_chart(tab)
  first = chart.pixels_a_km()
  for _ in 0..10 { tab.click("Zoom out") }
  expect chart.pixels_a_km().is_near(first / 2.0, 0.02)

  tab.click("Chart")
  expect open_chart(tab).pixels_a_km() == first
}
