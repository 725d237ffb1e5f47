import test_tabs { BrowserTab, css, open_blank_tab, wait }
import ./chart_reading { open_chart }
import ./playing {
  book_a, click_cell, drag_geese, give_name, headline, hold_key, hover_at_start, hover_in,
  hover_with_book, saved_book, spoken, waiting_name,
}
import ./story/travelogue { Entry }

with test_tabs

// The two highest peaks at the start are asked about, and the first is Mount Alice.
fn name_mount_alice() -> BrowserTab {
  tab = hover_at_start()
  give_name(tab, "  Mount   Alice ", :peak)
  expect waiting_name(tab) == "Next peak: Mount Alice"
  wait(1s)
  click_cell(tab, 21, 6)
  expect headline(tab) == "Mount Alice"
    and spoken(tab).contains("I name it Mount Alice. At 1,253 m")
  expect tab.texts(css(".pin .name")) == ["Mount Alice"] and waiting_name(tab) is none
  click_cell(tab, -1, 10)
  tab
}

test "the next peak gets my name, which he uses in comparisons and keeps through a reload" {
  set_time_limit(2m)
  tab = name_mount_alice()
  comparison = "At 1,200 m it is the lowest peak so far, 53 m lower than Mount Alice."
  expect headline(tab) == "Lanternwick Fell" and spoken(tab).contains(comparison)
  words = tab.texts(css(".entry .words"))
  expect words[0].contains(comparison)
  tab.reload()
  expect tab.texts(css(".entry h3")) == ["Lanternwick Fell", "Mount Alice"]
  expect tab.texts(css(".entry .words")) == words
}

test "my name is in the search, the chart, the field guide and the download, and his isn't" {
  set_time_limit(2m)
  tab = name_mount_alice()
  var seen = tab.screen()
  tab.type("Search by name", "alice")
  expect tab.texts(css(".entry h3")) == ["Mount Alice"]
  _ = open_chart(tab)
  expect tab.texts(css(".place-name")) == ["Mount Alice"]
  expect tab.has_text(css(".chart-pin[aria-label='Mount Alice']"), "★")
  tab.click("Field guide")
  expect tab.texts(css(".postscript")) == ["★ None is higher than Mount Alice, at 1,253 m."]
  tab.click("Download the travelogue")
  wait(1s)
  seen.add(tab.screen() + tab.downloads()[0].text())
  expect seen.contains("<h2>Mount Alice</h2>") and not seen.contains("Pebbleley")
}

test "a peak that he picks himself gets my name, and its entry is otherwise as it would be" {
  set_time_limit(2m)
  tab = hover_at_start()
  give_name(tab, "Mount Alice", :peak)
  wait(6s)
  plain = hover_in(open_blank_tab(browser: "another"))
  wait(6s)
  his = saved_book(plain).entries[0]
  expect saved_book(tab).entries[0] == Entry { ..his, name: "Mount Alice" }
  expect tab.texts(css(".entry .words")).last()
    == spoken(plain).replace("Pebbleley Tor", "Mount Alice")
}

// In Book A the geese are over (12, -4).
test "places of other kinds get his names, and mine goes on waiting" {
  set_time_limit(2m)
  tab = hover_with_book(book_a())
  give_name(tab, "Bea’s Gap", :pass)
  wait(1s)
  for (east, south, name) in [(-7, 5, "Mossford Ravine"), (7, -10, "Quinceby Holm")] {
    click_cell(tab, east, south)
    expect headline(tab) == name and waiting_name(tab) == "Next pass: Bea’s Gap"
  }

  click_cell(tab, -4, 2)
  expect headline(tab) == "Bea’s Gap" and waiting_name(tab) is none
  expect spoken(tab)
    .contains("At 201 m it is the lowest pass so far, 261 m lower than Professor Octavia’s Stile.")
}

test "a place that's noted in passing gets his name, and keeps it when he speaks of it" {
  set_time_limit(2m)
  tab = hover_with_book(book_a())
  give_name(tab, "Tom’s Cushion", :lake_island)
  wait(1s)
  hold_key(tab, "right", 2s)
  wait(3s)
  expect saved_book(tab).entries.any(entry => entry.name == "Quinceby Holm" and entry.is_glimpse)
  expect waiting_name(tab) == "Next lake island: Tom’s Cushion"

  tab.type("Search by name", "Quinceby")
  tab.click("Fly back to Quinceby Holm")
  wait(3s)
  expect headline(tab) == "Quinceby Holm" and waiting_name(tab) == "Next lake island: Tom’s Cushion"
}

test "a second name replaces the first, and is dropped if it's taken back or the page reloads" {
  set_time_limit(2m)
  tab = hover_at_start()
  give_name(tab, "Mount Alice", :peak)
  give_name(tab, "Loch Bea", :lake)
  expect tab.texts(css(".waiting-name p")) == ["Next lake: Loch Bea"]
  wait(1s)
  click_cell(tab, 21, 6)
  expect headline(tab) == "Pebbleley Tor"

  if each(true, false) {
    tab.click("Take the name back")
    expect tab.is_focused("Name one")
  } else {
    tab.reload()
    tab.click("Hover")
  }

  expect waiting_name(tab) is none
  drag_geese(tab, 0, -4)
  click_cell(tab, 19, -5)
  expect headline(tab) == "Lake Copperstow"
}

test "a new country drops the name" {
  tab = hover_at_start()
  give_name(tab, "Mount Alice", :peak)
  tab.click("New country")
  wait(1s)
  expect saved_book(tab).seed != 2018 and waiting_name(tab) is none
}

test "a name that's given while he speaks of a peak waits for the next one" {
  set_time_limit(2m)
  tab = hover_at_start()
  wait(6s)
  give_name(tab, "Mount Alice", :peak)

  // Each of these has him write up his subject again.
  tab.hide()
  tab.show()
  tab.click("Chart")
  tab.click("Chart")
  expect headline(tab) == "Pebbleley Tor" and waiting_name(tab) == "Next peak: Mount Alice"
  click_cell(tab, -1, 10)
  expect headline(tab) == "Mount Alice"
}

test "a waiting name is kept for me, even if he'd have thought of it for another place" {
  set_time_limit(2m)
  tab = hover_at_start()
  give_name(tab, "Mossford Ravine", :peak)
  wait(1s)
  click_cell(tab, 5, 1)
  expect spoken(tab).contains("only gorge") and not headline(tab).contains("Mossford")
  click_cell(tab, 21, 6)
  expect headline(tab) == "Mossford Ravine"
}
