// Whatever the book's length and the journey's shape, the download is one file that can be kept.
import json
import test_tabs { becomes_true }
import ../land/grid { Area, Cell }
import ../landforms/place { Place }
import ../playing { hover_with_book, saved_book }
import ../story/remarks
import ../story/travelogue { Entry, Saved }

with test_tabs

// Made-up peaks in rows of 40, each seen along with all the ground as far as the next.
fn peaks(count: Int, spacing: Int) -> List<Entry> {
  List.filled_by(count, index => {
    spot = Cell { x: index % 40 * spacing, y: index / 40 * spacing }
    size = 400 + index * 37 % 900
    place = Place { kind: :peak, anchor: spot, spot, bounds: Area.around(spot, 7), size }
    Entry { place, name: "Tor {index}", view: Area.around(spot, spacing / 2), is_glimpse: true }
  })
}

test "any book is downloaded as one file of under 100 MB, with the chart and all of its words" {
  set_time_limit(10m)

  // The first two are on each side of the most maps that are promised, and the last has the busiest
  // chart.
  (count, spacing) = each((500, 20), (501, 20), (2200, 400))
  tab = hover_with_book(json.encode(Saved { seed: 2018, entries: peaks(count, spacing) }))
  tab.set_frame_rate(1)
  log = saved_book(tab).entries
  tab.click("Download the travelogue")
  expect becomes_true(1m, () => tab.is_enabled("Download the travelogue"))
  [file] = tab.downloads()[..] else panic("there should be one download")
  expect file.body.size < 100_000_000

  parts = file.text().split_text("<article>").list()
  expect parts.size == count + 1 and parts[0].contains(`class="coast" d="M`)
  expect parts[0].contains("Only the first 500 entries have maps.") == (count > 500)
  expect parts[0].contains(`class="height" d="M`) == (spacing == 20)
  expect parts[0].size < most_contour_bytes + other_chart_bytes
  for index, article in parts[1..] {
    expect article.size < bytes_an_entry + if index < 500 { bytes_a_map } else { 0 }
    expect article.contains("<h2>{log[index].name}</h2>")
      and article.contains(remarks.caption(log[index], index))
      and article.contains(remarks.as_written(log, index))
      and article.contains(remarks.postscript(log, index) else "")
    expect article.starts_with("<svg") == (index < 500)
  }
}
