import test_tabs { BrowserTab, wait }
import ./land/grid { Cell }
import ./playing { book_a, drag_geese, hold_key, hover_at_start, hover_with_book, leg_key, set_off }

with test_tabs

fn saved_leg(tab: BrowserTab, key: Str) -> Leg {
  Leg.from_text(tab.stored_file(key)?.text() else "") else panic("no leg is saved")
}

test "a flight is on disk two seconds later, and takes none of the book's room" {
  tab = hover_at_start()
  key = leg_key(tab)
  drag_geese(tab, 30, 0)
  wait(2s)
  leg = saved_leg(tab, key)
  expect leg.views.map(view => view.right) == [33, 63]
  expect leg.strokes.map(stroke => stroke.points) == [[(50, 50), (3050, 50)]]
  expect tab.stored_keys(:local).all(stored => stored == "travelogue")
}

test "a reload loses nothing, even if it cuts the last save short" {
  tab = hover_at_start()
  key = leg_key(tab)
  wait(100ms)
  older = (tab.stored_file(key) else panic("nothing is saved")).body
  drag_geese(tab, 30, 0)
  tab.hide()
  tab.store_file(key, older)
  tab.reload()
  wait(100ms)
  expect saved_leg(tab, key).views.map(view => view.right) == [33, 63]
}

test "a flight back charts only where it ends" {
  tab = hover_with_book(book_a())
  key = leg_key(tab)
  tab.click("Field guide")
  tab.click("Fly back to Puddlebeck Island")
  wait(5s)
  expect saved_leg(tab, key).views.map(view => view.middle())
    == [Cell { x: 12, y: -4 }, Cell { x: 40, y: -273 }]
}

test "a long flight goes on in a new leg, from where the last one ended" {
  set_time_limit(4m)
  tab = hover_at_start()
  first_key = leg_key(tab)
  for _ in 0..22 {
    hold_key(tab, "right", 1500ms)
    hold_key(tab, "left", 1500ms)
  }

  second_key = leg_key(tab)
  (first, second) = (saved_leg(tab, first_key), saved_leg(tab, second_key))
  expect first_key != second_key and first.size() == longest
  expect first.strokes[0].points.last() == second.strokes[0].points[0]
}

test "a chart's files go with its book, whether that's thrown away or erased" {
  tab = hover_with_book(book_a())
  key = leg_key(tab)
  expect tab.stored_file(key) is not none
  if each(true, false) { set_off(tab) } else { tab.store(:local, "travelogue", none) }

  wait(3s)
  tab.reload()
  expect tab.stored_file(key) is none
}
