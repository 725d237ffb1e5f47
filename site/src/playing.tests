// Helpers for the tests that fly the page.
import json
import test_tabs { BrowserTab, css, open_blank_tab, wait }
import vectors { vec2 }
import ./flight/flight { Vector }
import ./land/grid { Area, Cell }
import ./landforms/place { Kind, Place }
import ./maps/atlas { tile_size }
import ./story/travelogue { Entry, Saved, Sighting, Travelogue }

// The map in this window is 871 by 596 pixels, with the geese in the middle.
const usual_window = (1280, 800)
const geese_pixel = vec2(871.0, 596.0) / 2.0
pub const cell_pixels = 13.0

// Opens the page in this tab. It's sized first, so that he has no view but this window's.
pub fn take_off_in(tab: BrowserTab, window: (Int, Int) = usual_window) -> BrowserTab {
  tab.resize(window.0, window.1)
  tab.visit("/")
  tab.set_frame_rate(10)
  tab
}

pub fn take_off() -> BrowserTab { take_off_in(open_blank_tab()) }

pub fn hover_in(tab: BrowserTab, window: (Int, Int) = usual_window) -> BrowserTab {
  take_off_in(tab, window).click("Hover")
  tab
}

// The geese stay over the cell (0, 0) of the first country.
pub fn hover_at_start(window: (Int, Int) = usual_window) -> BrowserTab {
  hover_in(open_blank_tab(), window)
}

pub fn hover_by_touch(window: (Int, Int)) -> BrowserTab {
  tab = open_blank_tab()
  tab.add_touch_screen()
  take_off_in(tab, window).tap("Hover")
  tab
}

pub fn hover_with_book(saved: Str, window: (Int, Int) = usual_window) -> BrowserTab {
  tab = open_blank_tab()
  tab.store(:local, "travelogue", saved)
  hover_in(tab, window)
}

// The geese stay over this cell of the first country. A flight resumes where the last entry was
// written, so the book has a made-up one from there, about a peak that's well out of sight.
pub fn hover_over(cell: Cell) -> BrowserTab {
  spot = Cell { ..cell, y: cell.y - 100 }
  place = Place { kind: :peak, anchor: spot, spot, bounds: Area.around(spot, 0), size: 400 }
  var book = Travelogue(2018)
  book.record(Sighting { place, view: Area.around(cell, 100) })
  hover_with_book(json.encode(book))
}

// Six real places, five near the start and one far to the north, as a page with no chart saved
// them.
pub fn book_a() -> Text {
  north = area_of((8, -295, 73, -251))
  home = area_of((-20, -26, 45, 18))
  rows = [
    ("Puddlebeck Island", Kind.island, 4, (40, -273), (39, -274, 42, -271), north),
    ("Ashfield Tor", Kind.peak, 785, (5, -8), (-2, -15, 12, -1), home),
    ("Lanternwick Fell", Kind.peak, 1200, (-1, 10), (-8, 3, 6, 17), home),
    ("Lake Copperstow", Kind.lake, 217, (19, -9), (9, -25, 30, -3), home),
    ("Pebbleley Tor", Kind.peak, 1253, (21, 6), (14, -1, 28, 13), home),
    ("Professor Octavia’s Stile", Kind.pass, 462, (36, 5), (32, 1, 40, 9), home),
  ]
  entries = rows.map(((name, kind, size, (x, y), bounds, view)) => {
    spot = Cell { x, y }
    anchor = if kind == :lake { Cell { x: 20, y: -24 } } else { spot }
    facing = if kind == :pass { Cell { x: -1, y: 1 } } else { Cell { x: 0, y: 0 } }
    place = Place { kind, anchor, spot, bounds: area_of(bounds), size, facing }
    Entry { place, name, view }
  })

  json.encode(Saved { seed: 2018, entries })
}

fn area_of(edges: (Int, Int, Int, Int)) -> Area {
  Area { left: edges.0, top: edges.1, right: edges.2, bottom: edges.3 }
}

// How far the land has slid to the right and down, in pixels.
pub fn land_shift(tab: BrowserTab) -> (F64, F64) {
  style = tab.attribute(css(".country"), "style") else ""
  numbers =
    style.replace("(", " ").replace("px", " ").words().list().filter_map(word => word.to_float())
  (numbers[0], numbers[1])
}

// Where the geese are, in cells, going by how the land is drawn. They have to be within 50 km of
// the start.
pub fn geese_position(tab: BrowserTab) -> Vector {
  (sky, shift) = (tab.bounding_box(css(".sky")), land_shift(tab))

  // A tile is drawn a pixel wider than its cells.
  scale = (tab.bounding_boxes(css(".tile"))[0].width - 1.0).round() / F64(tile_size)
  vec2(sky.width / 2.0 - shift.0, sky.height / 2.0 - shift.1) / scale
}

// Gives the geese time to coast to a stop, and says whether they then stay there.
pub fn comes_to_rest(tab: BrowserTab) -> Bool {
  wait(3s)
  (x, y) = land_shift(tab)
  wait(1s)
  land_shift(tab).0.is_near(x, 0.1) and land_shift(tab).1.is_near(y, 0.1)
}

pub fn hold_key(tab: BrowserTab, key: Str, time: Duration) {
  tab.key_down(key)
  wait(time)
  tab.key_up(key)
}

// The pixel that's this many cells from the geese, in the usual window.
pub fn pixel_at(east: Int, south: Int) -> Vector {
  geese_pixel + vec2(F64(east), F64(south)) * cell_pixels
}

// Drags hovering geese by exactly this many cells, and goes on holding the land.
pub fn pull_geese(tab: BrowserTab, east: Int, south: Int) {
  half = (pixel_at(east, south) - geese_pixel) / 2.0
  (from, to) = (geese_pixel + half, geese_pixel - half)
  tab.point_at(css(".sky"), from.x, from.y)
  tab.pointer_down()
  tab.point_at(css(".sky"), to.x, to.y)
}

// Moves hovering geese by exactly this many cells, and gives the survey time to catch up.
pub fn drag_geese(tab: BrowserTab, east: Int, south: Int) {
  pull_geese(tab, east, south)
  wait(1s)
  tab.pointer_up()
}

// Clicks this many pixels from the target's top left corner.
pub fn click_at(tab: BrowserTab, target: Str, x: F64, y: F64) {
  tab.point_at(target, x, y)
  tab.pointer_down()
  tab.pointer_up()
}

// Clicks this many cells from the geese.
pub fn click_cell(tab: BrowserTab, east: Int, south: Int) {
  pixel = pixel_at(east, south)
  click_at(tab, css(".sky"), pixel.x, pixel.y)
}

// Throws away a book that has entries, for a new country.
pub fn set_off(tab: BrowserTab) {
  tab.click("New country")
  tab.click("Set off")
}

pub fn give_name(tab: BrowserTab, name: Str, kind: Kind) {
  tab.click("Name one")
  tab.type("Kind of place", kind.noun)
  tab.type("Name", name)
  tab.press_in("Name", "enter")
}

pub fn waiting_name(tab: BrowserTab) -> Text? { tab.texts(css(".waiting-name p")).first() }

// `texts` gives an ordinary space in place of one at which a line can't break.
pub fn as_read(words: Str) -> Text { words.replace("\u{a0}", " ") }

pub fn headline(tab: BrowserTab) -> Text { tab.texts(css(".lines h2"))[0] }

pub fn spoken(tab: BrowserTab) -> Text { tab.texts(css(".lines p"))[0] }

pub fn saved_book(tab: BrowserTab) -> Travelogue {
  json.try_decode<Travelogue>(tab.stored(:local, "travelogue") else "")
    else panic("no book is saved")
}

// The key of the leg that's being flown, which the page notes down whenever it's hidden.
pub fn leg_key(tab: BrowserTab) -> Text {
  tab.hide()
  tab.show()
  (tab.stored(:session, "last-leg") else panic("no leg is noted")).cut(' ').0
}

// A browser writes the texts in its storage to disk up to a minute late.
pub type Texts = Map<Text, Text?>

pub fn stored_texts(tab: BrowserTab) -> Texts {
  Map.of(tab.stored_keys(:local), key => (copy key, tab.stored(:local, key)))
}

// The page gets no last chance to save, and the texts go back to those that were on disk. Returns
// a blank tab in the restarted browser.
pub fn kill_browser(tab: BrowserTab, on_disk: Texts) -> BrowserTab {
  tab.set_storage_full(true)
  tab.close()
  restarted = open_blank_tab()
  restarted.set_storage_full(false)
  for key in restarted.stored_keys(:local) { restarted.store(:local, key, none) }
  for key, text in on_disk { restarted.store(:local, key, text) }
  restarted
}
