// Helpers for the tests that fly the page.
import json
import test_tabs { BrowserTab, css, open_tab }
import ./story/travelogue { Travelogue }

// The map in this window is 871 by 596 pixels, at 13 to a cell.
pub fn take_off() -> BrowserTab {
  tab = open_tab("/")
  tab.resize(1280, 800)
  tab.set_frame_rate(10)
  tab
}

// How far the land has slid to the right and down, in pixels.
pub fn land_shift(tab: BrowserTab) -> (F64, F64) {
  style = tab.attribute(css(".country"), "style") else ""
  numbers =
    style.replace("(", " ").replace("px", " ").words().list().filter_map(word => word.to_float())
  (numbers[0], numbers[1])
}

// The geese stay over the cell (0, 0) of the first country.
pub fn hover_at_start() -> BrowserTab {
  tab = take_off()
  tab.click("Hover")
  tab
}

pub fn headline(tab: BrowserTab) -> Text { tab.texts(css(".lines h2"))[0] }

pub fn spoken(tab: BrowserTab) -> Text { tab.texts(css(".lines p"))[0] }

pub fn saved_log(tab: BrowserTab) -> Travelogue {
  json.try_decode<Travelogue>(tab.stored(:local, "travelogue") else "")
    else panic("no log is saved")
}
