import test_tabs { wait }
import ../chart_reading { open_chart }
import ../playing { book_a, hover_with_book, take_off }

with test_tabs

test "a first visit has charted its first view, and looking at the chart adds nothing" {
  set_time_limit(2m)
  tab = take_off()
  chart = open_chart(tab)
  expect chart.is_charted(0, 0)
  chart.close_in_on(100, 0)
  expect not chart.is_charted(100, 0)

  // The map would show more in this window, but it isn't showing.
  tab.resize(1600, 800)
  tab.click("Show all")
  wait(1s)
  expect chart.is_charted(30, 0) and not chart.is_charted(38, 0)
}

test "an older book's chart has all of each entry's view, and nothing else" {
  set_time_limit(2m)
  chart = open_chart(hover_with_book(book_a()))
  for (x, y) in [(8, -295), (73, -251), (40, -273), (21, 6)] { expect chart.is_charted(x, y) }
  for (x, y) in [(7, -295), (8, -296), (74, -251), (73, -250), (30, -150)] {
    expect not chart.is_charted(x, y)
  }
}
