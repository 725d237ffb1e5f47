import test_tabs { css, wait }
import ../land/grid { Area }
import ../land/terrain
import ../playing { cell_pixels, hover_at_start }

test "the land is drawn where the turtle takes it to be" with test_tabs {
  tab = hover_at_start()
  wait(1s)

  // This tile's corner is 31.5 cells east of the geese, and half a cell north.
  area = Area { left: 32, top: 0, right: 63, bottom: 31 }
  shore = contours.outline(terrain.generate(2018, area.grown(scenery.margin)), 0, area)
  (sky, tile) = (tab.bounding_box(css(".sky")), tab.bounding_box(css(".tile:has([d='{shore}'])")))
  expect tile.x.is_near(sky.x + sky.width / 2.0 + 31.5 * cell_pixels, 0.1)
  expect tile.y.is_near(sky.y + sky.height / 2.0 - 0.5 * cell_pixels, 0.1)
}
