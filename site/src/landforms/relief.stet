// The tests for peaks, passes and craters, which depend only on how the ground rises and falls.
import ../land/grid { Area, Cell, axes, sides_and_corners }
import ../land/ground { Ground }
import ./place { Place }

pub const peak_radius = 7
pub const min_peak_height = 400
pub const min_peak_drop = 80

pub const pass_reach = 4
pub const min_pass_height = 150
pub const min_pass_slope = 60

// A saddle seldom lies exactly on a cell, so the ground near one may be this many meters out.
const pass_slack = 10

pub const crater_radius = 6
pub const min_crater_depth = 100

// A peak is the highest ground for some way, and stands well above all that's at that distance.
pub fn peak_at(ground: Ground, anchor: Cell) -> Place? {
  claim if result is some(peak) {
    peak.size == ground.level(anchor) and peak.size >= 400 and every cell: Cell {
      if peak.bounds.has(cell) { ground.level(cell) <= peak.size }
    }
  }

  height = ground.height(anchor)
  if height < min_peak_height { return none }

  bounds = Area.around(anchor, peak_radius)
  inside = bounds.grown(-1)
  is_summit = bounds.all(cell => {
    drop = height - ground.height(cell)
    if inside.has(cell) {
      drop > 0 or (drop == 0 and not cell.is_before(anchor))
    } else {
      drop >= min_peak_drop
    }
  })

  if not is_summit { return none }
  Place { kind: :peak, anchor, spot: anchor, bounds, size: height }
}

// A pass is a saddle. Several cells side by side may each be one, so only the lowest counts.
pub fn pass_at(ground: Ground, anchor: Cell) -> Place? {
  claim if result is some(pass) {
    (way, here) = (pass.facing, ground.level(pass.spot))
    pass.size == here
      and ground.level(pass.spot.moved(way, 4)) <= here - 60
      and ground.level(pass.spot.moved(way, -4)) <= here - 60
      and ground.level(pass.spot.moved(way.turned(), 4)) >= here + 60
      and ground.level(pass.spot.moved(way.turned(), -4)) >= here + 60
  }

  facing = try way_over(ground, anchor)
  is_lowest = Area.around(anchor, 2 * pass_reach)
    .all(cell => not is_lower(ground, cell, anchor) or way_over(ground, cell) is none)
  if not is_lowest { return none }

  bounds = Area.around(anchor, pass_reach)
  Place { kind: :pass, anchor, spot: anchor, bounds, size: ground.height(anchor), facing }
}

// A line through the cell that falls away at both ends, while the ground climbs on both sides.
fn way_over(ground: Ground, cell: Cell) -> Cell? {
  if ground.height(cell) < min_pass_height { return none }
  axes.first_where(way => {
    is_saddle(ground, cell, way, pass_reach, min_pass_slope)
      and [1, 2, 3].all(distance => is_saddle(ground, cell, way, distance, -pass_slack))
  })
}

fn is_saddle(ground: Ground, cell: Cell, way: Cell, distance: Int, slope: Int) -> Bool {
  height = ground.height(cell)
  ground.height(cell.moved(way, distance)) <= height - slope
    and ground.height(cell.moved(way, -distance)) <= height - slope
    and ground.height(cell.moved(way.turned(), distance)) >= height + slope
    and ground.height(cell.moved(way.turned(), -distance)) >= height + slope
}

// A crater is a dry hollow. Its depth is how far it could be filled before it spilled.
pub fn crater_at(ground: Ground, anchor: Cell) -> Place? {
  if ground.is_wet(anchor) { return none }
  if sides_and_corners.any(step => is_lower(ground, anchor.moved(step), anchor)) { return none }

  bounds = Area.around(anchor, crater_radius)
  depth = spill_height(ground, anchor, bounds.grown(-1)) - ground.height(anchor)
  if depth < min_crater_depth { return none }
  Place { kind: :crater, anchor, spot: anchor, bounds, size: depth }
}

// Pours water in at `start`. It always takes the lowest cell that it touches, and has spilled once
// it finds lower ground or leaves `area`.
fn spill_height(ground: Ground, start: Cell, area: Area) -> Int {
  var touched = Set.of([start]), level = ground.height(start)
  var shore: List<Cell> = [start]
  loop {
    shore.sort_by(cell => -ground.height(cell))
    lowest = shore.pop() else panic("water always reaches the edge of the area")
    level = max(level, ground.height(lowest))
    if not area.has(lowest) or is_lower(ground, lowest, start) { return level }

    for step in sides_and_corners {
      if touched.add(lowest.moved(step)) { shore.push(lowest.moved(step)) }
    }
  }
}

fn is_lower(ground: Ground, cell: Cell, other: Cell) -> Bool {
  rise = ground.height(other) - ground.height(cell)
  rise > 0 or (rise == 0 and cell.is_before(other))
}
