import test_tabs { css, wait }
import ../playing { hover_at_start, land_shift }

with test_tabs

test "the field guide counts each kind, and gives its record" {
  set_time_limit(2m)
  tab = hover_at_start()
  tab.click("Field guide")
  expect tab.count(css(".unseen")) == 9 and tab.count(css(".postscript")) == 0
  wait(54s)
  expect tab.texts(css(".entry h3"))[..3] == ["Peaks", "Lakes", "Peninsulas"]
  expect tab.texts(css(".facts"))[..3] == ["2 in the book", "Not seen yet", "1 in the book"]
  expect tab.texts(css(".postscript")) == [
    "★ None is higher than Pebbleley Tor, at 1,253 m.",
    "★ None is larger than Rumplestow Head, at 43 ha.",
    "★ None is higher than Dapplecote Col, at 201 m.",
    "★ None is deeper than Mossford Ravine, at 427 m.",
    "★ None is deeper than Cousin Horace’s Eggcup, at 265 m.",
  ]
}

test "the field guide says how wide a crater's water may be" {
  tab = hover_at_start()
  tab.click("Field guide")
  expect tab.texts(css(".words"))[Int(Kind.crater)]
    == "A dry hollow that could be filled 100 m deep before it spilled "
      + "to ground lower than its floor, or the water was more than 2.8 km across."
}

test "the field guide doesn't say that open water is the sea" {
  tab = hover_at_start()
  tab.click("Field guide")
  expect tab.texts(css(".entry h3"))[Int(Kind.island)] == "Open-water islands"
  expect tab.texts(css(".words"))[Int(Kind.island)]
    == "At least 3 ha of land with open water all round it, and at most 2.8 km across. "
      + "Open water may be the sea, or a lake that’s too wide to measure."
}

test "the field guide says that a valley may have several gorges" {
  tab = hover_at_start()
  tab.click("Field guide")
  expect tab.texts(css(".words"))[Int(Kind.gorge)]
    .ends_with("on both sides. A long or broken valley may have several gorges.")
}

test "an arrow key that moves between the tabs doesn't steer the geese too" {
  tab = hover_at_start()
  start = land_shift(tab)
  tab.focus("Entries")
  tab.key_down("right")
  wait(1s)
  expect tab.count(css(".unseen")) == 9 and land_shift(tab) == start
}
