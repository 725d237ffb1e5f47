import test_tabs { BrowserTab, css, wait }
import ../playing {
  book_a, click_cell, headline, hold_key, hover_at_start, hover_with_book, land_shift, set_off,
  spoken,
}

with test_tabs

// The entries' numbers, from the top of the list.
fn listed(tab: BrowserTab) -> List<Text> {
  tab.texts(css(".notebook .facts")).map(facts => Text(facts.words().list()[1]))
}

fn found(tab: BrowserTab) -> Text { tab.texts(css(".found")).join("") }

test "a search lists its matches, newest first, and says how many there are" {
  tab = hover_with_book(book_a())
  tab.type("Search by name", " TOR ")
  expect found(tab) == "2 of 6 places" and listed(tab) == ["5", "2"]
  tab.type("Search by name", "octavia's")
  expect found(tab) == "1 of 6 places" and listed(tab) == ["6"]
}

test "typing doesn't steer the geese" {
  tab = hover_with_book(book_a())
  start = land_shift(tab)
  tab.type("Search by name", "wasd")
  expect tab.value("Search by name") == "wasd"
  expect found(tab) == "Nothing matches" and listed(tab) == [] and tab.count(css(".blank")) == 0
  for field in ["Search by name", "Kind"] {
    tab.focus(field)
    for key in ["d", "down"] { hold_key(tab, key, 500ms) }
  }

  expect land_shift(tab) == start
}

test "a kind's greatest can come first, and each entry reads just as it did" {
  tab = hover_with_book(book_a())
  tab.resize(1280, 2000)
  before = tab.texts(css(".entry > :last-child"))
  expect tab.count(css("[aria-label=Order]")) == 0
  tab.type("Kind", "Peaks")
  expect listed(tab) == ["5", "3", "2"]
  tab.type("Order", "Greatest first")
  expect tab.texts(css(".entry > :last-child")).all(entry => before.has(entry))
  expect listed(tab) == ["5", "3", "2"] and tab.count(css(".entry"), showing: "★") == 1
  expect tab.texts(css(".entry"))[0].ends_with("★ The highest peak in the book.")

  tab.type("Search by name", "fell")
  expect listed(tab) == ["3"]
    and tab.texts(css(".postscript"))
      == ["P.S. No longer! It is now my 2nd highest peak, 53 m short of Pebbleley Tor."]
}

test "new entries join the list if they match, and he takes no notice of a search" {
  set_time_limit(2m)
  tab = hover_at_start()
  tab.type("Kind", "Peaks")
  tab.type("Order", "Greatest first")
  wait(14s)
  expect headline(tab) == "Cousin Horace’s Eggcup" and found(tab) == "1 of 2 places"
  click_cell(tab, -1, 10)
  expect tab.texts(css(".entry h3")) == ["Pebbleley Tor", "Lanternwick Fell"]

  tab.type("Search by name", "wasd")
  expect spoken(tab).contains("53 m lower than Pebbleley Tor")
  expect tab.texts(css(".wish")) == ["He longs to see a lake."]
  tab.click("Field guide")
  expect tab.texts(css(".facts"))[0] == "2 in the book"
}

test "one press clears the search and the kind, and so does a reload or a new country" {
  set_time_limit(2m)
  tab = hover_with_book(book_a())
  tab.type("Search by name", "tor")
  tab.type("Kind", "Peaks")
  match each(0..3) {
    0 => tab.click("Clear")
    1 => tab.reload()
    else => set_off(tab)
  }

  expect tab.value("Search by name") == "" and tab.value("Kind") == "" and found(tab) == ""
}

test "a search's results start at the top, however far down the list was" {
  tab = hover_with_book(book_a())
  tab.scroll_by(css(".pages"), 0.0, 2000.0)
  tab.type("Search by name", "e")
  expect tab.bounding_boxes(css(".entry"))[0].y == tab.bounding_box(css(".pages")).y
  expect listed(tab)[0] == "6"
}
