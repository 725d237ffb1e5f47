// Keeps the download under 100 MB. Its maps and its chart's contours are limited here. The other
// sizes aren't limits, but are about the most that has been measured, with some to spare.
import ../chart/patches { Patch }

const most_bytes = 100_000_000

pub const most_maps = 500
const bytes_a_map = 90_000

// Seen from far enough, contours are so busy that a sheet full of them would take 150 MB. Its
// coasts alone take about a tenth of that.
const most_contour_bytes = 30_000_000

// This is for the route, the marks, their names and the edge of the charted ground.
const other_chart_bytes = 10_000_000

// This is about as many as the browser has room for.
const most_entries = 19_000
const bytes_an_entry = 500

expect most_maps * bytes_a_map
    + most_contour_bytes
    + other_chart_bytes
    + most_entries * bytes_an_entry
  < most_bytes

pub fn has_map(index: Int) -> Bool { index < most_maps }

pub fn has_room_for_contours(land: [Patch]) -> Bool {
  land.sum(patch => patch.inks.sum(ink => ink.path.size)) <= most_contour_bytes
}
