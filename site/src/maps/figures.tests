import ../land/terrain { generate }
import ../landforms/survey { reach }

test "every place has a figure, which starts inside its bounds" {
  county = Area.around(Cell { x: 0, y: 0 }, 90)
  seed: u32 = each(1, 2, 3, 4)
  for place in survey.survey(generate(seed, county.grown(reach)), county) {
    path = figure(generate(seed, place.bounds.grown(margin)), place, place.bounds)
    (x, rest) = path[1..].cut(' ')
    after = rest else ""
    y = after[..after.bytes.skip(0, ascii_set("-0123456789"))]
    expect x.to_int() is some(across) and 0 < across < place.bounds.width() * units_per_cell
    expect y.to_int() is some(down) and 0 < down < place.bounds.height() * units_per_cell
  }
}
