// Helpers for the tests that fly the page.
import json
import test_tabs { BrowserTab, css, open_tab, wait }
import ./story/travelogue { Travelogue }

// The map in this window is 871 by 596 pixels, at 13 to a cell.
pub fn take_off() -> BrowserTab {
  tab = open_tab("/")
  tab.resize(1280, 800)
  tab.set_frame_rate(10)
  tab
}

// How far the land has slid to the right and down, in pixels.
pub fn land_shift(tab: BrowserTab) -> (F64, F64) {
  style = tab.attribute(css(".country"), "style") else ""
  numbers =
    style.replace("(", " ").replace("px", " ").words().list().filter_map(word => word.to_float())
  (numbers[0], numbers[1])
}

// The geese stay over the cell (0, 0) of the first country.
pub fn hover_at_start() -> BrowserTab {
  tab = take_off()
  tab.click("Hover")
  tab
}

// Moves hovering geese by exactly this many cells, and gives the survey time to catch up.
pub fn drag_geese(tab: BrowserTab, east: Int, south: Int) {
  (across, down) = (F64(east) * 6.5, F64(south) * 6.5)
  tab.point_at(css(".sky"), 435.5 + across, 298.0 + down)
  tab.pointer_down()
  tab.point_at(css(".sky"), 435.5 - across, 298.0 - down)
  wait(1s)
  tab.pointer_up()
}

pub fn click_below_geese(tab: BrowserTab) {
  tab.point_at(css(".sky"), 435.5, 298.0)
  tab.pointer_down()
  tab.pointer_up()
}

pub fn headline(tab: BrowserTab) -> Text { tab.texts(css(".lines h2"))[0] }

pub fn spoken(tab: BrowserTab) -> Text { tab.texts(css(".lines p"))[0] }

pub fn saved_log(tab: BrowserTab) -> Travelogue {
  json.try_decode<Travelogue>(tab.stored(:local, "travelogue") else "")
    else panic("no log is saved")
}
