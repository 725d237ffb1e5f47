// However fast the land is moved, he notes just the places that were wholly in view.
import random
import test_tabs { BrowserTab, css, wait }
import ./land/grid { Area, Cell }
import ./landforms/real_places { places_wholly_in }
import ./playing { hover_at_start, pull_geese, saved_book, set_off }

with test_tabs

// Flicks the land to the left, across 70% of the map. No time passes, as if the machine were too
// slow to do anything but follow the hand.
fn flick(tab: BrowserTab, times: Int) {
  sky = tab.bounding_box(css(".sky"))
  for _ in 0..times {
    tab.point_at(css(".sky"), 0.85 * sky.width, 20.0)
    tab.pointer_down()
    tab.point_at(css(".sky"), 0.15 * sky.width, 20.0)
    tab.pointer_up()
  }
}

fn has_place(tab: BrowserTab, caption: Str, x: Int, y: Int) -> Bool {
  saved_book(tab).entries.any(entry => {
    place = entry.place
    place.spot == Cell { x, y } and "{place.size} {place.kind.noun}" == caption and entry.is_glimpse
  })
}

test "places that are flicked past on a phone are noted in passing" {
  set_time_limit(4m)
  tab = hover_at_start()
  tab.resize(844, 390)
  flick(tab, 12)
  wait(15s)
  expect has_place(tab, "145 crater", 154, -9) and has_place(tab, "457 pass", 157, -9)
  expect has_place(tab, "1000 peak", 161, -12) and has_place(tab, "549 gorge", 164, -7)

  // This one's foot was off the top of the map.
  expect not has_place(tab, "1439 peak", 674, -23)
}

test "the pond that he longs for isn't lost to a flick, and nor is the highest peak" {
  set_time_limit(4m)
  tab = hover_at_start()
  tab.resize(1920, 1080)
  flick(tab, 15)
  wait(15s)
  expect has_place(tab, "17 nested pond", 951, -18) and has_place(tab, "1439 peak", 674, -23)
  expect tab.texts(css(".wish strong"))[0].contains(" than ")
}

test "nothing that was flicked past gets into the book of a new country" {
  set_time_limit(4m)
  tab = hover_at_start()
  wait(6s)
  flick(tab, 12)
  set_off(tab)
  wait(15s)
  book = saved_book(tab)
  expect book.seed != 2018 and book.entries.all(entry => entry.view.middle() == Cell { x: 0, y: 0 })
}

test "he still catches up on what was flicked past if the geese then fly back" {
  set_time_limit(4m)
  tab = hover_at_start()
  wait(6s)
  flick(tab, 8)
  tab.click("Fly back to Pebbleley Tor")
  wait(10s)
  expect has_place(tab, "145 crater", 154, -9) and has_place(tab, "549 gorge", 164, -7)
}

// Drags the land about at random, with too little time for the survey. Returns each view.
fn dash_about(tab: BrowserTab, seed: u64) -> List<Area> {
  var dice = random.new(seed), geese = Cell { x: 0, y: 0 }
  var views: List<Area> = [view_over(geese)]
  wait(200ms)
  for step in 0..12 {
    if step > 0 { tab.pointer_up() }
    move = Cell { x: dice.below(90) - 30, y: dice.below(70) - 30 }
    pull_geese(tab, move.x, move.y)
    wait([0ms, 0ms, 10ms, 40ms][dice.below(4)])
    geese = geese.moved(move)
    views.push(view_over(geese))
  }

  // The land is still held, so it doesn't coast on.
  views
}

fn view_over(cell: Cell) -> Area {
  Area { left: cell.x - 32, top: cell.y - 22, right: cell.x + 33, bottom: cell.y + 22 }
}

type Afterward = hover | open_chart | open_name_box | hide

test "wherever the land is dragged, the book gets all that went by in full view, and no more" {
  set_time_limit(8m)
  afterward = each(Afterward.all)
  tab = hover_at_start()
  views = dash_about(tab, u64(Int(afterward)))
  match afterward {
    :hover => {}
    :open_chart => tab.press_in("Chart", "enter")
    :open_name_box => tab.press_in("Name one", "enter")
    :hide => tab.hide()
  }

  wait(10s)
  seen = views.flat_map(view => places_wholly_in(view))
  gone_by = seen.filter(place => not views[views.size - 1].has(place.spot))
  entries = saved_book(tab).entries
  expect gone_by.size >= 10
  expect gone_by.filter(place => entries.count(entry => entry.place == place) != 1) == []
  expect entries.filter(entry => not seen.has(entry.place) or not views.has(entry.view)) == []
}
