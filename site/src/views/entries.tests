import test_tabs { css, wait }
import ../maps/insets { Inset }
import ../playing { headline, hold_key, hover_at_start, saved_book, spoken }

with test_tabs

test "each remark is written in the travelogue, newest first, beside a map of its own place" {
  tab = hover_at_start()
  expect tab.count(css(".blank")) == 1 and tab.texts(css(".wish")) == ["He longs to see a peak."]
  wait(6s)
  first = spoken(tab)
  wait(8s)
  expect tab.texts(css(".entry .words")) == [spoken(tab), first]
  expect tab.texts(css(".entry h3")) == ["Cousin Horace’s Eggcup", "Pebbleley Tor"]
  expect tab.texts(css(".entry .facts")) == ["No. 2 · crater · 265 m", "No. 1 · peak · 1,253 m"]
  expect tab.texts(css(".tally")) == ["2 places"] and tab.count(css(".blank")) == 0
  expect tab.texts(css(".wish")) == ["He longs to see a lake."]

  for entry in saved_book(tab).entries {
    drawn = tab.attribute(css("[aria-label='Map of {entry.name}'] .figure"), "d")
    expect drawn == Inset(2018, entry.place).figure
  }
}

test "a map flies the geese back, and he greets the place by its old name" {
  tab = hover_at_start()
  wait(6s)
  hold_key(tab, "left", 1500ms)
  tab.click("Fly back to Pebbleley Tor")
  tab.click("Fly back to Pebbleley Tor")
  expect headline(tab) == "About turn, geese!"
  wait(3s)
  expect spoken(tab).starts_with("There is dear old Pebbleley Tor again! At 1,253 m it is the")
}

test "if the way back is given up, he doesn't greet a place that he can't see" {
  tab = hover_at_start()
  wait(6s)
  tab.key_down("left")
  wait(1500ms)
  tab.click("Fly back to Pebbleley Tor")
  for _ in 0..10 {
    wait(300ms)
    expect headline(tab) != "Pebbleley Tor"
  }

  expect headline(tab) != "About turn, geese!"
}
