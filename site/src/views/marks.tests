import test_tabs { css, wait }
import ../playing { click_cell, drag_geese, hover_over }

with test_tabs

// In a real browser, `hover` fails if something else is drawn over its target.
test "the name of a lake is on top of the geese that hover over it" {
  tab = hover_over(Cell { x: 19, y: -9 })
  wait(1s)
  click_cell(tab, 0, 0)
  drag_geese(tab, 0, 1)
  name = css(".pin .name", text: "Lake Copperstow")
  expect tab.bounding_box(name).overlaps(tab.bounding_box(css(".geese:not(.shadow) .passenger")))
  tab.hover(name)
}
