// Traces contour lines as SVG paths.
import ../land/grid { Area, Cell }
import ../land/ground { Ground }

// Paths are written in whole units, with this many to a cell.
pub const units_per_cell = 20

const north = Cell { x: 0, y: -1 }

// The outline of all the ground that's above `level`, with (0, 0) at the top left corner of
// `frame`. The ground's outermost cells count as low, so that every outline closes. So it has to
// reach a few cells beyond the frame, where that can't be seen. High cells that meet only at a
// corner are drawn apart, as land is, unless `joins_corners` is set.
pub fn outline(ground: Ground, level: Int, frame: Area, joins_corners: Bool = false) -> Text {
  var path = "", traced = Set<Cell>()
  inner = ground.area.grown(-1)
  for x in inner.left..=inner.right {
    var was_high = false
    for y in inner.top..=inner.bottom {
      cell = Cell { x, y }
      is_high = ground.height(cell) > level
      if is_high and not was_high and not traced.has(cell) {
        path.add(smooth_loop(walk_round(ground, level, cell, frame, joins_corners, edit traced)))
      }

      was_high = is_high
    }
  }

  path
}

// Walks along the edge of the high ground from the north side of `start`, until it's back there.
// `traced` gathers the cells whose north sides have been passed.
fn walk_round(
  ground: Ground,
  level: Int,
  start: Cell,
  frame: Area,
  joins_corners: Bool,
  edit traced: Set<Cell>,
) -> List<(Int, Int)> {
  inner = ground.area.grown(-1)
  var points = List<(Int, Int)>(), cell = start, outward = north
  loop {
    if outward == north { traced.add(cell) }
    points.push(crossing(ground, level, cell, outward, frame))

    forward = outward.turned()
    (ahead, corner) = (cell.moved(forward), cell.moved(forward).moved(outward))
    is_high_ahead = inner.has(ahead) and ground.height(ahead) > level
    if (is_high_ahead or joins_corners) and inner.has(corner) and ground.height(corner) > level {
      cell = corner
      outward = forward.turned().turned()
    } else if is_high_ahead {
      cell = ahead
    } else {
      outward = forward
    }

    if cell == start and outward == north { return points }
  }
}

// Where the slope from a high cell to its low neighbor passes through the level.
fn crossing(ground: Ground, level: Int, cell: Cell, outward: Cell, frame: Area) -> (Int, Int) {
  (high, low) = (ground.height(cell), min(level, ground.height(cell.moved(outward))))
  exact = (F64(high - level) - 0.5) / F64(high - low)

  // A shore keeps clear of both cells, or a neck that the turtle can see might be too thin to draw.
  share = if level == 0 { exact.clamp(0.2, 0.8) } else { exact }
  (
    to_units(F64(cell.x - frame.left) + share * F64(outward.x)),
    to_units(F64(cell.y - frame.top) + share * F64(outward.y)),
  )
}

// A cell's height is that of its middle.
pub fn to_units(cells: F64) -> Int {
  ((cells + 0.5) * F64(units_per_cell)).round().to_int_clamped()
}

// Rounds off each corner, from the middle of one side to the middle of the next.
fn smooth_loop(points: [(Int, Int)]) -> Text {
  var path = "M{halfway(points[points.size - 1], points[0])}"
  for index, point in points {
    path.add("Q{point.0} {point.1} {halfway(point, points[(index + 1) % points.size])}")
  }

  path + "Z"
}

fn halfway(from: (Int, Int), to: (Int, Int)) -> Text {
  "{(from.0 + to.0).floor_div(2)} {(from.1 + to.1).floor_div(2)}"
}
