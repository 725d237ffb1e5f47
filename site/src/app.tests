import json
import test_tabs { css, open_blank_tab, wait }
import ./flight/viewport { Viewport }
import ./land/grid { Area, Cell }
import ./landforms/real_places { places_anchored_in }
import ./playing { take_off, take_off_in }
import ./story/travelogue { Sighting, Travelogue }

with test_tabs

test "on each screen, all that he takes to be in view shows, with his words below it" {
  (width, height) = each((320, 640), (390, 800), (844, 390), (900, 600), (1920, 1080))
  tab = take_off()
  tab.resize(width, height)
  (sky, speech) = (tab.bounding_box(css(".sky")), tab.bounding_box(css(".speech")))
  expected = Viewport((width, height))
  expect (sky.width, sky.height) == (F64(expected.width), F64(expected.height))
  expect sky.x == 0.0 and sky.width <= F64(width) and sky.y + sky.height == speech.y
  expect speech.y + speech.height <= F64(height)
  expect not tab.overflows_horizontally(css("main"))
}

test "a journey carries on where it left off, even ten million kilometers out" {
  far_off = Area.around(Cell { x: 100_000_000, y: -100_000_000 }, 60)
  place = places_anchored_in(far_off, seed: 5)[0]
  var saved = Travelogue(5)
  saved.record(Sighting { place, view: Area.around(place.spot, 30) })

  tab = open_blank_tab()
  tab.store(:local, "travelogue", json.encode(saved))
  _ = take_off_in(tab)
  (sky, mark) = (tab.bounding_box(css(".sky")), tab.bounding_box(css(".pin .symbol")))
  expect (mark.x + mark.width / 2.0).is_near(sky.x + sky.width / 2.0, 1.0)
  expect (mark.y + mark.height / 2.0).is_near(sky.y + sky.height / 2.0, 1.0)
}

test "pressing things at random never breaks the page" {
  set_time_limit(2m)
  tab = take_off()
  wait(14s)
  tab.run_random_steps(40)
}
