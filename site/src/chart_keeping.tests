import test_tabs { BrowserTab, css, role, wait }
import ./chart_reading { open_chart }
import ./playing {
  Texts, hold_key, hover_at_start, hover_in, kill_browser, leg_key, saved_book, set_off,
  stored_texts,
}

with test_tabs

fn fly_east() -> BrowserTab {
  tab = hover_at_start()
  hold_key(tab, "right", 10s)
  wait(5s)
  tab
}

test "a flight is on the chart after a crash, with no line for the jump when it resumes" {
  set_time_limit(4m)
  tab = fly_east()
  before = open_chart(tab)
  expect before.passes("route", 120, 0)
    and before.is_charted(120, 10)
    and not before.is_charted(120, 60)

  restarted = hover_in(kill_browser(tab, Texts()))
  hold_key(restarted, "up", 1s)
  chart = open_chart(restarted)
  expect [0, 120, 238].all(x => chart.passes("route", x, 0)) and chart.is_charted(120, 10)
  expect not chart.is_charted(120, 60) and restarted.count(role(:alert)) == 0
  expect (restarted.attribute(css(".route"), "d") else "").split('M').list().size == 3
}

test "two windows add to one chart, which a new country throws away for good" {
  set_time_limit(8m)
  (east, west) = (hover_at_start(), hover_at_start())
  hold_key(east, "right", 10s)
  hold_key(west, "left", 10s)
  wait(3s)
  for is_reloaded in [false, true] {
    chart = open_chart(if is_reloaded { hover_in(east) } else { east })
    for x in [120, -120] {
      expect chart.is_charted(x, 0) and chart.passes("route", x, 0)
    }

    expect chart.pieces("route").all(((from, to)) => (to - from).length() < chart.pixels_a_km())
  }

  on_disk = stored_texts(east)
  set_off(east)
  wait(2s)
  west.close()
  restarted = hover_in(kill_browser(east, on_disk))
  chart = open_chart(restarted)
  expect chart.pieces("route").all(((from, to)) => (to - from).length() < chart.pixels_a_km())
  for x in [120, -120] {
    chart.close_in_on(x, 0)
    expect not chart.is_charted(x, 0) and chart.pieces("route") == []
  }
}

test "two windows that fly at the same time each keep their own route" {
  set_time_limit(4m)
  (north, south) = (hover_at_start(), hover_at_start())
  north.key_down("up")
  hold_key(south, "down", 3s)
  north.key_up("up")
  wait(3s)
  chart = open_chart(hover_in(south))
  expect [-60, -30, 30, 60].all(y => chart.passes("route", 0, y) and chart.is_charted(20, y))
}

test "an open chart follows a flight in another window" {
  set_time_limit(2m)
  (watcher, flier) = (hover_at_start(), hover_at_start())
  chart = open_chart(watcher)
  hold_key(flier, "right", 3s)
  wait(3s)
  expect chart.passes("route", 60, 0) and chart.is_charted(90, 0)
}

test "a damaged chart is told of until that's dismissed, and the entries' views are still charted" {
  set_time_limit(4m)
  tab = fly_east()
  (key, book) = (leg_key(tab), saved_book(tab))
  sound = tab.stored_file(key)?.text() else ""
  tab.store_file(
    key,
    each(sound[..sound.size / 2], sound.replace(`"bottom":22`, `"bottom":92`)).bytes,
  )
  for _ in 0..2 {
    _ = hover_in(tab)
    expect tab.has_text(role(:alert), "chart couldn’t be read") and saved_book(tab) == book
  }

  chart = open_chart(tab)
  expect not chart.passes("route", 60, 0) and not chart.is_charted(120, 60)
  for entry in book.entries[..3] { expect chart.is_charted(entry.view.left, entry.view.top) }
  tab.click("Dismiss")
  wait(1s)
  tab.reload()
  expect tab.count(role(:alert)) == 0
}

test "the page says so while the chart can't be saved, and saves it all once it can" {
  set_time_limit(4m)
  tab = hover_at_start()
  tab.set_storage_full(true)
  hold_key(tab, "right", 3s)
  expect tab.has_text(role(:alert), "The chart can’t be saved")
  expect open_chart(tab).passes("route", 30, 0)
  tab.resize(390, 780)
  expect tab.has_text(css(".chart"), "The chart can’t be saved")

  tab.set_storage_full(false)
  wait(3s)
  expect not tab.has_text(css("main"), "The chart can’t be saved")
  expect open_chart(hover_in(kill_browser(tab, Texts()))).passes("route", 30, 0)
}
