// Each landform's test in words, with the figures taken from the tests themselves.
import ../land/grid { cell_meters }
import ./gorges
import ./peninsulas
import ./place { Kind }
import ./relief
import ./waters

pub fn definition(kind: Kind) -> Text {
  match kind {
    :peak => "The highest ground for {length(relief.peak_radius)} each way. It reaches {relief.min_peak_height}\u{a0}m, "
      + "and stands {relief.min_peak_drop}\u{a0}m above everything at that distance."
    :lake => "Water with no way out. It covers at least {waters.min_lake_area}\u{a0}hectares (ha), "
      + "and is at most {length(waters.max_span)} across, or it’s open water."
    :peninsula =>
      "At least {peninsulas.min_area}\u{a0}ha of land that hangs from the mainland by a neck of "
        + "{length(peninsulas.max_neck)} or less. Its area is at least twice the square of its neck, "
        + "and the two together are at most {length(peninsulas.max_span)} across."
    :pass => "A saddle, at least {relief.min_pass_height}\u{a0}m up. The ground climbs {relief.min_pass_slope}\u{a0}m "
      + "or more on two sides, and falls as far on the other two."
    :island => "At least {waters.min_island_area}\u{a0}ha of land with open water all round it, "
      + "and at most {length(waters.max_span)} across. "
      + "Open water may be the sea, or a lake that’s too wide to measure."
    :gorge => "Water that runs for {length(gorges.min_length)} or more between walls of at least "
      + "{gorges.min_depth}\u{a0}m, which are within about {length(gorges.wall_reach)} on both sides. "
      + "A long or broken valley may have several gorges."
    :lake_island => "At least {waters.min_island_area}\u{a0}ha of land with a lake all round it."
    :crater =>
      "A dry hollow that could be filled {relief.min_crater_depth}\u{a0}m deep before it spilled "
        + "to ground lower than its floor, or the water was more than {length(waters.max_span)} across."
    :nested_pond => "A pond, on an island, in a lake. It’s the rarest sight of all."
  }
}

fn length(cells: Int) -> Text {
  meters = cells * cell_meters
  if meters < 1000 { "{meters}\u{a0}m" } else { "{(F64(meters) / 1000.0).to_fixed(1)}\u{a0}km" }
}

expect [7, 28].map(length) == ["700\u{a0}m", "2.8\u{a0}km"]
expect definition(:peninsula).ends_with("and the two together are at most 1.5\u{a0}km across.")

test "no line can break after a figure" {
  expect not definition(each(Kind.all)).contains("{each(0..10)} ")
}
