import test_tabs { BrowserTab, css, open_blank_tab, wait }
import ../playing { headline, spoken }

with test_tabs

// Whether his headline and each of his words is in the bubble, and on the screen.
fn can_be_read(tab: BrowserTab, width: Int, height: Int) -> Bool {
  bubble = tab.bounding_box(css(".bubble"))
  (right, bottom) =
    (min(F64(width), bubble.x + bubble.width), min(F64(height), bubble.y + bubble.height))
  tab.bounding_boxes(css(".lines h2, .lines span")).all(word => {
    word.x >= bubble.x
      and word.x + word.width <= right
      and word.y >= bubble.y
      and word.y + word.height <= bottom
  })
}

test "on a phone that's on its side, all that he says of Pebbleley Tor is on the screen" {
  set_time_limit(2m)
  (width, height) = each((915, 340), (800, 300), (667, 331))
  tab = open_blank_tab()
  tab.resize(width, height)
  tab.visit("/")
  tab.set_frame_rate(10)
  tab.click("Hover")
  wait(6s)
  expect headline(tab) == "Pebbleley Tor"
    and spoken(tab).ends_with("a light lunch and forty years.")
  expect can_be_read(tab, width, height) and not tab.overflows_horizontally(css("html, main"))
}
