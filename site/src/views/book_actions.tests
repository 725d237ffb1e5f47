import test_tabs { css, wait }
import ../playing { headline, hover_at_start, saved_book, set_off }

with test_tabs

test "a new country needs a yes, and then starts an empty book" {
  tab = hover_at_start()
  wait(6s)
  tab.click("New country")
  tab.click("Stay")
  expect tab.texts(css(".tally")) == ["1 place"]

  old_land = tab.attribute(css(".tile:first-child path:nth-child(4)"), "d")
  set_off(tab)
  wait(1s)
  expect headline(tab) == "We’re off!" and tab.count(css(".pin .name")) == 0
  expect saved_book(tab).entries.is_empty() and saved_book(tab).seed != 2018
  expect tab.attribute(css(".tile:first-child path:nth-child(4)"), "d") != old_land
}

test "another tab follows to the new country, and stops talking about the old one" {
  set_time_limit(2m)
  (leader, follower) = (hover_at_start(), hover_at_start())
  wait(6s)
  set_off(leader)
  wait(1s)
  expect headline(follower) == "We’re off!" and follower.texts(css(".tally")) == ["0 places"]
}
