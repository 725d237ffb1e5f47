// Helpers for the tests that fly the page.
import json
import test_tabs { BrowserTab, css, open_blank_tab, open_tab, wait }
import ./land/grid { Area, Cell }
import ./landforms/place { Kind, Place }
import ./story/travelogue { Entry, Saved, Sighting, Travelogue }

// The map in this window is 871 by 596 pixels, at 13 to a cell.
pub fn take_off() -> BrowserTab {
  tab = open_tab("/")
  tab.resize(1280, 800)
  tab.set_frame_rate(10)
  tab
}

// How far the land has slid to the right and down, in pixels.
pub fn land_shift(tab: BrowserTab) -> (F64, F64) {
  style = tab.attribute(css(".country"), "style") else ""
  numbers =
    style.replace("(", " ").replace("px", " ").words().list().filter_map(word => word.to_float())
  (numbers[0], numbers[1])
}

// The geese stay over the cell (0, 0) of the first country.
pub fn hover_at_start() -> BrowserTab {
  tab = take_off()
  tab.click("Hover")
  tab
}

// The geese stay over this cell of the first country. A flight resumes where the last entry was
// written, so the book has a made-up one from there, about a peak that's well out of sight.
pub fn hover_over(cell: Cell) -> BrowserTab {
  spot = Cell { ..cell, y: cell.y - 100 }
  place = Place { kind: :peak, anchor: spot, spot, bounds: Area.around(spot, 0), size: 400 }
  var log = Travelogue(2018)
  log.record(Sighting { place, view: Area.around(cell, 100) })
  hover_with_book(json.encode(log))
}

// Six real places, five near the start and one far to the north, as a page with no chart saved
// them.
pub fn book_a() -> Text {
  north = area_of((8, -295, 73, -251))
  home = area_of((-20, -26, 45, 18))
  rows = [
    ("Puddlebeck Island", Kind.island, 4, (40, -273), (39, -274, 42, -271), north),
    ("Ashfield Tor", Kind.peak, 785, (5, -8), (-2, -15, 12, -1), home),
    ("Lanternwick Fell", Kind.peak, 1200, (-1, 10), (-8, 3, 6, 17), home),
    ("Lake Copperstow", Kind.lake, 217, (19, -9), (9, -25, 30, -3), home),
    ("Pebbleley Tor", Kind.peak, 1253, (21, 6), (14, -1, 28, 13), home),
    ("Professor Octavia’s Stile", Kind.pass, 462, (36, 5), (32, 1, 40, 9), home),
  ]
  entries = rows.map(((name, kind, size, (x, y), bounds, view)) => {
    spot = Cell { x, y }
    anchor = if kind == :lake { Cell { x: 20, y: -24 } } else { spot }
    facing = if kind == :pass { Cell { x: -1, y: 1 } } else { Cell { x: 0, y: 0 } }
    place = Place { kind, anchor, spot, bounds: area_of(bounds), size, facing }
    Entry { place, name, view }
  })

  json.encode(Saved { seed: 2018, entries })
}

fn area_of(edges: (Int, Int, Int, Int)) -> Area {
  Area { left: edges.0, top: edges.1, right: edges.2, bottom: edges.3 }
}

pub fn hover_with_book(saved: Str, window: (Int, Int) = (1280, 800)) -> BrowserTab {
  tab = open_blank_tab()
  tab.store(:local, "travelogue", saved)
  hover_in(tab, window)
}

// Opens the page in a blank tab.
pub fn hover_in(tab: BrowserTab, window: (Int, Int) = (1280, 800)) -> BrowserTab {
  tab.resize(window.0, window.1)
  tab.visit("/")
  tab.set_frame_rate(10)
  tab.click("Hover")
  tab
}

// Moves hovering geese by exactly this many cells, and gives the survey time to catch up.
pub fn drag_geese(tab: BrowserTab, east: Int, south: Int) {
  (across, down) = (F64(east) * 6.5, F64(south) * 6.5)
  tab.point_at(css(".sky"), 435.5 + across, 298.0 + down)
  tab.pointer_down()
  tab.point_at(css(".sky"), 435.5 - across, 298.0 - down)
  wait(1s)
  tab.pointer_up()
}

// Clicks this many cells from the geese.
pub fn click_cell(tab: BrowserTab, east: Int, south: Int) {
  tab.point_at(css(".sky"), 435.5 + F64(east * 13), 298.0 + F64(south * 13))
  tab.pointer_down()
  tab.pointer_up()
}

pub fn give_name(tab: BrowserTab, name: Str, kind: Kind) {
  tab.click("Name one")
  tab.type("Kind of place", kind.noun)
  tab.type("Name", name)
  tab.press_in("Name", "enter")
}

pub fn waiting_name(tab: BrowserTab) -> Text? { tab.texts(css(".waiting-name p")).first() }

// `texts` gives an ordinary space in place of one at which a line can't break.
pub fn as_read(words: Str) -> Text { words.replace("\u{a0}", " ") }

pub fn headline(tab: BrowserTab) -> Text { tab.texts(css(".lines h2"))[0] }

pub fn spoken(tab: BrowserTab) -> Text { tab.texts(css(".lines p"))[0] }

pub fn saved_log(tab: BrowserTab) -> Travelogue {
  json.try_decode<Travelogue>(tab.stored(:local, "travelogue") else "")
    else panic("no log is saved")
}

// The key of the leg that's being flown, which the page notes down whenever it's hidden.
pub fn leg_key(tab: BrowserTab) -> Text {
  tab.hide()
  tab.show()
  (tab.stored(:session, "last-leg") else panic("no leg is noted")).cut(' ').0
}

pub fn hold_key(tab: BrowserTab, key: Str, time: Duration) {
  tab.key_down(key)
  wait(time)
  tab.key_up(key)
}

// A browser writes the texts in its storage to disk up to a minute late.
pub type Texts = Map<Text, Text?>

pub fn stored_texts(tab: BrowserTab) -> Texts {
  Map.of(tab.stored_keys(:local), key => (copy key, tab.stored(:local, key)))
}

// The page gets no last chance to save, and the texts go back to those that were on disk. Returns
// a blank tab in the restarted browser.
pub fn kill_browser(tab: BrowserTab, on_disk: Texts) -> BrowserTab {
  tab.set_storage_full(true)
  tab.close()
  restarted = open_blank_tab()
  restarted.set_storage_full(false)
  for key in restarted.stored_keys(:local) { restarted.store(:local, key, none) }
  for key, text in on_disk { restarted.store(:local, key, text) }
  restarted
}
