// The tests for peaks, passes and craters, which depend only on how the ground rises and falls.
import ../land/grid { Area, Cell, axes, sides_and_corners }
import ../land/ground { Ground }
import ./place { Place }
import ./waters

pub const peak_radius = 7
pub const min_peak_height = 400
pub const min_peak_drop = 80

pub const pass_reach = 4
pub const min_pass_height = 150
pub const min_pass_slope = 60

// A saddle seldom lies exactly on a cell, so the ground near one may be this many meters out.
const pass_slack = 10

pub const min_crater_depth = 100

// A peak is the highest ground for some way, and stands well above all that's at that distance.
pub fn peak_at(ground: Ground, anchor: Cell) -> Place? {
  claim if result is some(peak) {
    peak.size == ground.level(anchor) and peak.size >= 400 and every cell: Cell {
      if peak.bounds.has(cell) { ground.level(cell) <= peak.size }
    }
  }

  height = ground.height(anchor)
  if height < min_peak_height { return none }

  bounds = Area.around(anchor, peak_radius)
  inside = bounds.grown(-1)
  is_summit = bounds.all(cell => {
    drop = height - ground.height(cell)
    if inside.has(cell) {
      drop > 0 or (drop == 0 and not cell.is_before(anchor))
    } else {
      drop >= min_peak_drop
    }
  })

  if not is_summit { return none }
  Place { kind: :peak, anchor, spot: anchor, bounds, size: height }
}

// A pass is a saddle. Several cells side by side may each be one, so only the lowest counts.
pub fn pass_at(ground: Ground, anchor: Cell) -> Place? {
  claim if result is some(pass) {
    (way, here) = (pass.facing, ground.level(pass.spot))
    pass.size == here
      and ground.level(pass.spot.moved(way, 4)) <= here - 60
      and ground.level(pass.spot.moved(way, -4)) <= here - 60
      and ground.level(pass.spot.moved(way.turned(), 4)) >= here + 60
      and ground.level(pass.spot.moved(way.turned(), -4)) >= here + 60
  }

  facing = try way_over(ground, anchor)
  is_lowest = Area.around(anchor, 2 * pass_reach)
    .all(cell => not is_lower(ground, cell, anchor) or way_over(ground, cell) is none)
  if not is_lowest { return none }

  bounds = Area.around(anchor, pass_reach)
  Place { kind: :pass, anchor, spot: anchor, bounds, size: ground.height(anchor), facing }
}

// A line through the cell that falls away at both ends, while the ground climbs on both sides.
fn way_over(ground: Ground, cell: Cell) -> Cell? {
  if ground.height(cell) < min_pass_height { return none }
  axes.first_where(way => {
    is_saddle(ground, cell, way, pass_reach, min_pass_slope)
      and [1, 2, 3].all(distance => is_saddle(ground, cell, way, distance, -pass_slack))
  })
}

fn is_saddle(ground: Ground, cell: Cell, way: Cell, distance: Int, slope: Int) -> Bool {
  height = ground.height(cell)
  ground.height(cell.moved(way, distance)) <= height - slope
    and ground.height(cell.moved(way, -distance)) <= height - slope
    and ground.height(cell.moved(way.turned(), distance)) >= height + slope
    and ground.height(cell.moved(way.turned(), -distance)) >= height + slope
}

// A crater is a dry hollow. Its depth is how far it could be filled before it spilled.
pub fn crater_at(ground: Ground, anchor: Cell) -> Place? {
  if ground.is_wet(anchor) { return none }
  if sides_and_corners.any(step => is_lower(ground, anchor.moved(step), anchor)) { return none }

  (brim, bounds) = fill(ground, anchor)
  depth = brim - ground.height(anchor)
  if depth < min_crater_depth { return none }
  Place { kind: :crater, anchor, spot: anchor, bounds, size: depth }
}

// The crater as a lake. Its ground is sunk until all that's below the brim is wet.
pub fn filled(ground: Ground, crater: Place) -> Ground {
  brim = ground.height(crater.anchor) + crater.size
  Ground(crater.bounds.grown(1), cell => ground.height(cell) - brim + 1)
}

// Pours water in at `start`. It always takes the lowest cell that it touches, and has spilled once
// it finds lower ground or is too wide for a lake. Returns the height at which it spills, and the
// bounds of what it covers until then.
fn fill(ground: Ground, start: Cell) -> (Int, Area) {
  var touched = Set.of([start]), level = ground.height(start)
  var pool = Area.around(start, 0), reached = Area.around(start, 0)
  var shore: List<Cell> = [start]
  loop {
    shore.sort_by(cell => -ground.height(cell))
    lowest = shore.pop() else panic("water always has a shore")
    if ground.height(lowest) > level {
      level = ground.height(lowest)
      pool = reached
    }

    reached = reached.including(lowest)
    if reached.span() > waters.max_span or is_lower(ground, lowest, start) { return (level, pool) }

    for step in sides_and_corners {
      if touched.add(lowest.moved(step)) { shore.push(lowest.moved(step)) }
    }
  }
}

fn is_lower(ground: Ground, cell: Cell, other: Cell) -> Bool {
  rise = ground.height(other) - ground.height(cell)
  rise > 0 or (rise == 0 and cell.is_before(other))
}
