import test_tabs { css, wait }
import ../land/grid { Area }
import ../landforms/survey
import ../playing { click_cell, drag_geese, headline, hover_over }

with test_tabs

// In a real browser, `hover` fails if something else is drawn over its target.
test "the name of a lake is on top of the geese that hover over it" {
  tab = hover_over(Cell { x: 19, y: -9 })
  wait(1s)
  click_cell(tab, 0, 0)
  drag_geese(tab, 0, 1)
  name = css(".pin .name", text: "Lake Copperstow")
  expect tab.bounding_box(name).overlaps(tab.bounding_box(css(".geese:not(.shadow) .passenger")))
  tab.hover(name)
}

test "nothing covers a place's question mark or its name, when the geese are right over it" {
  set_time_limit(4m)
  around = Area { left: -32, top: -22, right: 32, bottom: 22 }
  places = survey.survey(terrain.generate(2018, around.grown(survey.reach)), around)
    .filter(place => around.covers(place.bounds))

  spot = places[each(0..7)].spot
  tab = hover_over(spot)
  wait(1s)
  pin = ".pin[style*='left: {spot.x * 13 + 6}px'][style*='top: {spot.y * 13 + 6}px']"
  tab.hover(css("{pin} .unnamed"))
  click_cell(tab, 0, 0)
  tab.hover(css("{pin} .name"))
  expect tab.texts(css("{pin} .name")) == [headline(tab)]
}
