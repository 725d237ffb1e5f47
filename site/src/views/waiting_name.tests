import test_tabs { BoundingBox, css, role, wait }
import ../chart_reading { open_chart }
import ../playing {
  click_cell, give_name, headline, hover_at_start, hover_by_touch, spoken, waiting_name,
}

with test_tabs

const widest = "W".repeat(40)

fn fits_in(inner: BoundingBox, outer: BoundingBox) -> Bool {
  outer.x <= inner.x
    and inner.x + inner.width <= outer.x + outer.width
    and outer.y <= inner.y
    and inner.y + inner.height <= outer.y + outer.height
}

test "on each screen, all of a waiting name shows, and it takes no room from the map" {
  set_time_limit(2m)
  (width, height) = each((390, 780), (568, 320), (844, 390), (900, 600))
  window = BoundingBox { x: 0.0, y: 0.0, width: F64(width), height: F64(height) }
  tab = hover_by_touch((width, height))
  sky = tab.bounding_box(css(".sky"))
  tab.tap("Name one")
  expect fits_in(tab.bounding_box(role(:dialog)), window)
  tab.type("Name", widest)
  tab.type("Kind of place", "open-water island")
  tab.tap("Give it to him")

  expect waiting_name(tab) == "Next open-water island: {widest}"
  words = tab.bounding_box(css(".waiting-name p"))
  expect fits_in(words, window) and not words.overlaps(sky)
  expect tab.bounding_box(css(".sky")) == sky
  expect not tab.overflows_horizontally(css("html, main, .title-bar, .waiting-name p"))
  tab.tap("Take the name back")
  expect waiting_name(tab) is none
}

test "on a phone, the widest name can be read wherever he uses it" {
  set_time_limit(2m)
  tab = hover_by_touch((390, 780))
  give_name(tab, widest, :peak)
  wait(6s)
  expect headline(tab) == widest and tab.texts(css(".entry h3")) == [widest]
  for part in [".lines h2", ".lines p"] {
    expect fits_in(tab.bounding_box(css(part)), tab.bounding_box(css(".bubble")))
  }

  expect fits_in(tab.bounding_box(css(".pin .name")), tab.bounding_box(css(".sky")))
  expect not tab.overflows_horizontally(css("html, main, .lines, .entry"))
  tab.click("Chart")
  tab.press_in(css(".chart-pin"), "enter")
  tab.click("Field guide")
  expect not tab.overflows_horizontally(css("html, main, .entry, .chart-card"))
  give_name(tab, widest, :lake)
  expect not tab.overflows_horizontally(css("dialog, .refusal"))
}

test "a name is plain text everywhere, before and after a reload" {
  set_time_limit(2m)
  name = `<b>Tom & "Jo"</b>`
  tab = hover_at_start()
  give_name(tab, name, :peak)
  expect waiting_name(tab) == "Next peak: {name}"
  for _ in 0..2 {
    wait(1s)
    click_cell(tab, 21, 6)
    expect headline(tab) == name and spoken(tab).contains(name) and tab.count(css("b")) == 0
    expect tab.texts(css(".pin .name, .entry h3")) == [name, name]
    _ = open_chart(tab)
    expect tab.texts(css(".place-name")) == [name] and tab.count(css("b")) == 0

    tab.click("Download the travelogue")
    wait(1s)
    page = (tab.downloads().last() else panic("there's no download")).text()
    escaped = "&lt;b&gt;Tom &amp; &quot;Jo&quot;&lt;/b&gt;"
    for place in [
      "<h2>{escaped}</h2>",
      "it {escaped}.",
      ">{escaped}</text>",
      ">{escaped}</title>",
    ] {
      expect page.contains(place)
    }

    expect not page.contains("<b>")
    tab.reload()
    tab.click("Hover")
  }
}
