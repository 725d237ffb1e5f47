import test_tabs { BrowserTab, css, wait }
import ../playing { click_cell, give_name, headline, hover_at_start, spoken }

with test_tabs

// Whether his headline and each of his words is in the bubble, and on the screen.
fn can_be_read(tab: BrowserTab, width: Int, height: Int) -> Bool {
  bubble = tab.bounding_box(css(".bubble"))
  (right, bottom) =
    (min(F64(width), bubble.x + bubble.width), min(F64(height), bubble.y + bubble.height))
  tab.bounding_boxes(css(".lines h2, .lines span")).all(word => {
    word.x >= bubble.x
      and word.x + word.width <= right
      and word.y >= bubble.y
      and word.y + word.height <= bottom
  })
}

test "on a phone that's on its side, all that he says of Pebbleley Tor is on the screen" {
  set_time_limit(2m)
  (width, height) = each((915, 340), (800, 300), (667, 331))
  tab = hover_at_start((width, height))
  wait(6s)
  expect headline(tab) == "Pebbleley Tor"
    and spoken(tab).ends_with("a light lunch and forty years.")
  expect can_be_read(tab, width, height) and not tab.overflows_horizontally(css("html, main"))
}

test "in any window of 640 by 300 or more, each word of even his longest remark can be read" {
  set_time_limit(4m)

  // He says the second name twice, and the first once.
  (first, second) = each(
    ("Professor Winifred’s Nightcap", "Admiral Cornelius’s Pudding"),
    ("M".repeat(40), "W".repeat(40)),
  )

  tab = hover_at_start()
  wait(1s)
  give_name(tab, first, :peak)
  click_cell(tab, 21, 6)
  give_name(tab, second, :peak)
  click_cell(tab, -1, 10)

  // These lie on both sides of each size at which the layout changes.
  for width in [640, 699, 700, 899, 900, 1149, 1150] {
    for height in [300, 339, 340, 499, 500] {
      tab.resize(width, height)
      expect headline(tab) == second and spoken(tab).contains(first)
      expect (width, height, can_be_read(tab, width, height)) == (width, height, true)
      expect not tab.overflows_horizontally(css("html, main"))
    }
  }
}
