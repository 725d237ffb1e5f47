import test_tabs { BrowserTab, css, wait }
import ./playing {
  book_a, cell_pixels, click_at, comes_to_rest, geese_position, hold_key, hover_at_start,
  hover_with_book, land_shift,
}

with test_tabs

test "a held key steers, even while hovering, and only until it's let go" {
  tab = hover_at_start()
  start = land_shift(tab)
  key = each("up", "w")
  hold_key(tab, key, 1s)
  wait(3s)

  // That's a second at 24 cells a second, give or take a frame.
  expect land_shift(tab).0 == start.0
    and (land_shift(tab).1 - start.1).is_near(24.0 * cell_pixels, 32.0)
}

test "a key that's let go in another window doesn't stay held" {
  tab = hover_at_start()
  tab.key_down("up")
  tab.hide()
  tab.show()
  expect comes_to_rest(tab)
}

test "a key that's let go over an open list stops steering, and steers when it's held again" {
  set_time_limit(4m)
  (key, list, is_chosen) =
    each(("right", "Kind", false), ("d", "Order", false), ("right", "Order", true))
  tab = hover_with_book(book_a())
  if list == "Order" { tab.type("Kind", "Peaks") }
  tab.focus(css(".sky"))
  tab.key_down(key)
  tab.click(list)
  tab.key_up(key)
  if is_chosen { tab.press("down") }
  tab.press(if is_chosen { "enter" } else { "escape" })
  expect comes_to_rest(tab) and tab.is_visible("Fly on")
  if is_chosen { expect tab.value(list) == "greatest" }

  (start, choice) = (land_shift(tab), tab.value(list))
  hold_key(tab, key, 1s)
  expect comes_to_rest(tab) and (start.0 - land_shift(tab).0).is_near(24.0 * cell_pixels, 32.0)
  expect tab.value(list) == choice
}

// Left to themselves the geese make 5 cells a second at most, and a key makes it 24.
fn is_steered(tab: BrowserTab) -> Bool {
  wait(2s)
  start = land_shift(tab)
  wait(500ms)
  (land_shift(tab).0 - start.0).abs() > 4.0 * cell_pixels
}

test "whichever control is clicked while a key is held, the key doesn't steer once it's let go" {
  set_time_limit(8m)
  tab = hover_with_book(book_a())
  controls = css("button, input, select, summary, a[href]")
  for index in 0..100 {
    tab.reload()
    tab.click("Hover")
    tab.type("Kind", "Passes")
    box = tab.bounding_boxes(controls).get(index) else {
      expect index >= 12
      break
    }

    tab.focus(css(".sky"))
    tab.key_down("right")
    click_at(tab, css("main"), box.x + box.width / 2.0, box.y + box.height / 2.0)

    // A dialog may have a list of its own.
    if tab.count(css("dialog select")) > 0 { tab.click(css("dialog select")) }
    tab.key_up("right")
    for _ in 0..2 { tab.press("escape") }
    expect (index, is_steered(tab)) == (index, false)
  }
}

test "a key stops steering when the browser takes the keyboard, since its release may not be heard" {
  set_time_limit(2m)
  tab = hover_with_book(book_a())
  tab.key_down("right")
  expect is_steered(tab)
  if each(true, false) { tab.right_click(css(".wish")) } else { tab.key_down("meta") }
  expect not is_steered(tab)
}

test "two arrows steer along a diagonal, no faster than one does along a straight line" {
  set_time_limit(2m)
  tab = hover_with_book(book_a())
  start = geese_position(tab)
  tab.key_down("right")
  hold_key(tab, "down", 2s)
  tab.key_up("right")
  expect comes_to_rest(tab)

  // That's 48 cells in all, give or take a frame.
  gone = geese_position(tab) - start
  expect gone.x.is_near(34.0, 2.0) and gone.y.is_near(gone.x, 0.01)
}

test "opposite arrows don't move the geese, and nor does an arrow with Ctrl" {
  tab = hover_with_book(book_a())
  start = land_shift(tab)
  tab.key_down(each("left", "control"))
  hold_key(tab, "right", 2s)
  expect land_shift(tab) == start
}
