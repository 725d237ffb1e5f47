import test_tabs { css, wait }
import ./playing { click_at, hover_at_start, land_shift, take_off }

with test_tabs

test "the land follows a drag exactly, and stays put while it's held" {
  tab = hover_at_start()
  wait(3s)
  tab.point_at(css(".sky"), 300.0, 300.0)
  tab.pointer_down()
  start = land_shift(tab)
  tab.point_at(css(".sky"), 420.0, 250.0)
  wait(1s)
  tab.pointer_up()
  tab.point_at(css(".sky"), 100.0, 100.0)
  expect land_shift(tab).0.is_near(start.0 + 120.0, 0.1)
    and land_shift(tab).1.is_near(start.1 - 50.0, 0.1)
}

test "a click on empty sea turns the geese toward it" {
  tab = take_off()
  click_at(tab, css(".sky"), 20.0, 200.0)
  start = land_shift(tab)
  wait(2s)
  expect land_shift(tab).0 > start.0 and land_shift(tab).1 > start.1
}

test "a flick sends the land coasting on the same way" {
  tab = hover_at_start()
  tab.point_at(css(".sky"), 300.0, 300.0)
  tab.pointer_down()
  for step in 1..=5 {
    wait(16ms)
    tab.point_at(css(".sky"), 300.0 + 20.0 * F64(step), 300.0)
  }

  tab.pointer_up()
  released = land_shift(tab)
  wait(1s)
  expect land_shift(tab).0 > released.0 + 100.0
}
