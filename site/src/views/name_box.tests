import test_tabs { css, role, wait }
import ../playing {
  book_a, comes_to_rest, give_name, headline, hold_key, hover_at_start, hover_with_book, land_shift,
  pixel_at, saved_book, take_off, waiting_name,
}

with test_tabs

test "by keyboard alone, the box holds the geese, gives its reasons and closes at Escape" {
  set_time_limit(2m)
  tab = take_off()
  wait(1s)
  tab.press("tab")
  expect tab.is_focused("Name one")
  tab.press("enter")
  (before, heading) = (land_shift(tab), tab.attribute(css(".geese:not(.shadow)"), "style"))
  for key in ["w", "a", "s", "d"] { hold_key(tab, key, 200ms) }
  wait(1m)
  expect tab.value("Name") == "wasd" and tab.texts(css(".tally")) == ["0 places"]
  expect land_shift(tab) == before
    and heading is not none
    and tab.attribute(css(".geese:not(.shadow)"), "style") == heading

  for (typed, reason) in [("   ", "be empty."), ("W".repeat(41), "be over 40 characters.")] {
    tab.type("Name", typed)
    tab.press("enter")
    expect tab.texts(role(:alert)) == ["A name can’t {reason}"] and tab.value("Name") == typed
  }

  tab.press("escape")
  expect tab.count(role(:dialog)) == 0 and waiting_name(tab) is none and tab.is_focused("Name one")
  wait(5s)
  expect saved_book(tab).entries.size == 1 and land_shift(tab).0 < before.0
}

test "the keys choose a kind, and Enter gives the name from there too" {
  tab = hover_at_start()
  before = tab.bounding_box(css(".country"))
  tab.press_in("Name one", "space")
  tab.type("Name", "Loch Bea")
  for key in ["tab", "down", "enter"] { tab.press(key) }
  wait(1s)
  expect waiting_name(tab) == "Next lake: Loch Bea" and tab.count(role(:dialog)) == 0
  expect tab.bounding_box(css(".country")) == before
}

test "a name that's refused or canceled leaves the one that was waiting" {
  set_time_limit(2m)
  tab = hover_with_book(book_a())
  give_name(tab, "Mount Alice", :peak)
  give_name(tab, "ashfield  tor", :lake)
  expect tab.texts(role(:alert)) == ["The book already has a place called Ashfield Tor."]
  expect tab.value("Name") == "ashfield  tor" and tab.value("Kind of place") == "lake"
  tab.type("Name", "Loch Bea")
  expect tab.count(role(:alert)) == 0
  if each(true, false) { tab.press("escape") } else { tab.click("Cancel") }
  expect waiting_name(tab) == "Next peak: Mount Alice"
}

test "a key that's let go while the box is open doesn't stay held" {
  tab = hover_at_start()
  tab.key_down("up")
  tab.click("Name one")
  tab.key_up("up")
  tab.press("escape")
  expect comes_to_rest(tab)
}

test "a finger that was on a question mark does nothing once the box is open" {
  set_time_limit(2m)
  tab = hover_at_start()
  wait(1s)
  before = land_shift(tab)
  mark = pixel_at(21, 6)
  tab.finger_down(css(".sky"), mark.x, mark.y)
  tab.press_in("Name one", "enter")
  if each(true, false) { tab.finger_move(role(:dialog), 10.0, 10.0) }
  tab.finger_up()
  expect headline(tab) == "We’re off!" and land_shift(tab) == before
}

test "over the chart, the box keeps its keys, and Escape closes only the box" {
  set_time_limit(2m)
  tab = hover_with_book(book_a())
  tab.click("Chart")
  before = tab.attribute(css(".perch"), "style")
  tab.click("Name one")
  for key in ["+", "left", "escape"] { tab.press_in("Cancel", key) }
  expect tab.count(role(:dialog)) == 0 and tab.attribute(css(".perch"), "style") == before
}
