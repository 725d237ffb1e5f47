import ../land/terrain { generate }
import ../landforms/survey { reach }

test "every place has a figure, which starts inside its bounds" {
  county = Area.around(Cell { x: 0, y: 0 }, 90)
  seed: u32 = each(1, 2, 3, 4)
  for place in survey.survey(generate(seed, county.grown(reach)), county) {
    path = figure(generate(seed, place.bounds.grown(margin)), place, place.bounds)
    (x, rest) = path[1..].cut(' ')
    after = rest else ""
    y = after[..after.bytes.skip(0, ascii_set("-0123456789"))]
    expect x.to_int() is some(across) and 0 < across < place.bounds.width() * units_per_cell
    expect y.to_int() is some(down) and 0 < down < place.bounds.height() * units_per_cell
  }
}

// Whether a line due west from the middle of the cell crosses the path an odd number of times. Each
// of the path's curves is taken to be straight.
fn is_inside(path: Str, cell: Cell, frame: Area) -> Bool {
  (x, y) = (F64(20 * (cell.x - frame.left) + 10), F64(20 * (cell.y - frame.top) + 10))
  var crossings = 0
  for closed in path.replace("M", "").split('Z') {
    if closed.is_empty() { continue }
    ends = closed.split('Q').list().map(curve => {
      numbers = curve.words().list().filter_map(word => word.to_float())
      (numbers[numbers.size - 2], numbers[numbers.size - 1])
    })

    for index in 1..ends.size {
      (from, to) = (ends[index - 1], ends[index])
      if (from.1 > y) != (to.1 > y)
          and from.0 + (to.0 - from.0) * (y - from.1) / (to.1 - from.1) < x {
        crossings += 1
      }
    }
  }

  crossings % 2 == 1
}

test "a crater's line goes round just the cells that its water would cover" {
  set_time_limit(2m)
  county = Area.around(Cell { x: 60, y: 60 }, 100)
  seed: u32 = each(1, 4, 2018)
  for place in survey.survey(generate(seed, county.grown(reach)), county) {
    if place.kind != :crater { continue }
    ground = generate(seed, place.bounds.grown(margin))
    brim = ground.height(place.anchor) + place.size
    flooded = Ground(ground.area, cell => if ground.height(cell) < brim { 0 } else { 1 })
    water = waters.trace_body(flooded, place.anchor) else panic("it doesn't hold water")
    path = figure(ground, place, place.bounds)
    expect place.bounds.grown(2)
      .cells()
      .all(cell => is_inside(path, cell, place.bounds) == water.cells.has(cell))
  }
}
