// The tests for peaks, passes and craters, which depend only on how the ground rises and falls.
import ../land/grid { Area, Cell, axes, sides_and_corners }
import ../land/ground { Ground }
import ./place { Place }
import ./waters

pub const peak_radius = 7
pub const min_peak_height = 400
pub const min_peak_drop = 80

pub const pass_reach = 4
pub const min_pass_height = 150
pub const min_pass_slope = 60

// A saddle seldom lies exactly on a cell, so the ground near one may be this many meters out.
const pass_slack = 10

pub const min_crater_depth = 100

spec fn steps_between(a: Cell, b: Cell) -> Int { max((a.x - b.x).abs(), (a.y - b.y).abs()) }

pub spec fn is_peak(ground: Ground, peak: Place) -> Bool {
  opaque

  peak.kind == :peak
    and peak.spot == peak.anchor
    and peak.size == ground.level(peak.spot)
    and peak.size >= 400
    and every cell: Cell {
      steps = steps_between(cell, peak.spot)
      peak.bounds.has(cell) == (steps <= 7)
        and (steps > 7 or ground.level(cell) <= peak.size)
        and (steps != 7 or ground.level(cell) <= peak.size - 80)
    }
}

// A peak is the highest ground for some way, and stands well above all that's at that distance.
pub fn peak_at(ground: Ground, anchor: Cell) -> Place? {
  claim if result is some(peak) { peak.anchor == anchor and is_peak(ground, peak) }

  height = ground.height(anchor)
  if height < min_peak_height { return none }

  bounds = Area.around(anchor, peak_radius)
  inside = bounds.grown(-1)
  is_summit = bounds.all(cell => {
    drop = height - ground.height(cell)
    if inside.has(cell) {
      drop > 0 or (drop == 0 and not cell.is_before(anchor))
    } else {
      drop >= min_peak_drop
    }
  })

  if not is_summit { return none }
  Place { kind: :peak, anchor, spot: anchor, bounds, size: height }
}

pub spec fn is_pass(ground: Ground, pass: Place) -> Bool {
  opaque

  (x, y, here) = (pass.spot.x, pass.spot.y, ground.level(pass.spot))
  (east, south) = (4 * pass.facing.x, 4 * pass.facing.y)
  pass.kind == :pass
    and pass.spot == pass.anchor
    and pass.size == here
    and here >= 150
    and max(east.abs(), south.abs()) == 4
    and max(ground.level_at(x + east, y + south), ground.level_at(x - east, y - south)) <= here - 60
    and min(ground.level_at(x - south, y + east), ground.level_at(x + south, y - east)) >= here + 60
    and every cell: Cell {
      pass.bounds.has(cell) == (steps_between(cell, pass.spot) <= 4)
    }
}

// A pass is a saddle. Several cells side by side may each be one, so only the lowest counts.
pub fn pass_at(ground: Ground, anchor: Cell) -> Place? {
  claim if result is some(pass) { pass.anchor == anchor and is_pass(ground, pass) }

  facing = try way_over(ground, anchor)
  is_lowest = Area.around(anchor, 2 * pass_reach)
    .all(cell => not is_lower(ground, cell, anchor) or way_over(ground, cell) is none)
  if not is_lowest { return none }

  bounds = Area.around(anchor, pass_reach)
  Place { kind: :pass, anchor, spot: anchor, bounds, size: ground.height(anchor), facing }
}

// A line through the cell that falls away at both ends, while the ground climbs on both sides.
fn way_over(ground: Ground, cell: Cell) -> Cell? {
  if ground.height(cell) < min_pass_height { return none }
  axes.first_where(way => {
    is_saddle(ground, cell, way, pass_reach, min_pass_slope)
      and [1, 2, 3].all(distance => is_saddle(ground, cell, way, distance, -pass_slack))
  })
}

fn is_saddle(ground: Ground, cell: Cell, way: Cell, distance: Int, slope: Int) -> Bool {
  height = ground.height(cell)
  ground.height(cell.moved(way, distance)) <= height - slope
    and ground.height(cell.moved(way, -distance)) <= height - slope
    and ground.height(cell.moved(way.turned(), distance)) >= height + slope
    and ground.height(cell.moved(way.turned(), -distance)) >= height + slope
}

spec fn are_touching(a: Cell, b: Cell) -> Bool { steps_between(a, b) == 1 }

// Of two cells that tie, the first in reading order counts as the lower.
spec fn drains_to(ground: Ground, from: Cell, to: Cell) -> Bool {
  (ground.level(to), to.y, to.x) < (ground.level(from), from.y, from.x)
}

// Filled this deep from `floor`, water stays within these cells, and so it hasn't spilled.
spec fn holds(ground: Ground, floor: Cell, depth: Int, water: Set<Cell>, bounds: Area) -> Bool {
  water.has(floor) and bounds.fits_in_square(28) and every cell in water {
    bounds.has(cell) and not drains_to(ground, floor, cell) and every next: Cell {
      if are_touching(cell, next) and ground.level(next) < ground.level(floor) + depth {
        water.has(next)
      }
    }
  }
}

// It really holds as much as its size says, and all of the water is within its bounds.
pub spec fn is_crater(ground: Ground, crater: Place) -> Bool {
  opaque

  crater.kind == :crater
    and crater.spot == crater.anchor
    and ground.level(crater.anchor) > 0
    and crater.size >= 100
    and any water: Set<Cell> {
      holds(ground, crater.anchor, crater.size, water, crater.bounds)
    }
}

pub spec fn is_bottom_of_crater(ground: Ground, floor: Cell) -> Bool {
  opaque

  ground.level(floor) > 0 and any water: Set<Cell> {
    any box: Area { holds(ground, floor, 100, water, box) }
  }
}

// A crater is a dry hollow. Its depth is how far it could be filled before it spilled.
pub fn crater_at(ground: Ground, anchor: Cell) -> Place? {
  claim if result is some(crater) { crater.anchor == anchor and is_crater(ground, crater) }

  // No crater is missed, and none would hold more than he says.
  claim if is_bottom_of_crater(ground, anchor) { result is not none }
  claim every depth: Int {
    every water: Set<Cell> {
      every box: Area {
        if ground.level(anchor) > 0 and depth >= 100 and holds(ground, anchor, depth, water, box) {
          result is some(crater) and crater.size >= depth
        }
      }
    }
  }

  if ground.is_wet(anchor) { return none }
  if sides_and_corners.any(step => is_lower(ground, anchor.moved(step), anchor)) { return none }

  (brim, bounds) = fill(ground, anchor)
  depth = brim - ground.height(anchor)
  if depth < min_crater_depth { return none }
  Place { kind: :crater, anchor, spot: anchor, bounds, size: depth }
}

// The crater as a lake. Its ground is sunk until all that's below the brim is wet.
pub fn filled(ground: Ground, crater: Place) -> Ground {
  brim = ground.height(crater.anchor) + crater.size
  Ground(crater.bounds.grown(1), cell => ground.height(cell) - brim + 1)
}

// Pours water in at `start`. It always takes the lowest cell that it touches, and has spilled once
// it finds lower ground or is too wide for a lake. Returns the height at which it spills, and the
// bounds of what it covers until then.
fn fill(ground: Ground, start: Cell) -> (Int, Area) {
  spec floor = ground.level(start)
  claim result.0 == floor
    or any water: Set<Cell> { holds(ground, start, result.0 - floor, water, result.1) }
  claim every depth: Int {
    every water: Set<Cell> {
      every box: Area {
        if holds(ground, start, depth, water, box) { floor + depth <= result.0 }
      }
    }
  }

  var covered = Set<Cell>(), level = ground.height(start)
  var pool = Area.around(start, 0), reached = Area.around(start, 0)
  var shore: List<Cell> = [start]
  spec var held = covered
  loop {
    invariant level == floor or holds(ground, start, level - floor, held, pool)
    invariant level >= floor and reached.fits_in_square(28)
    invariant covered.has(start) or (level == floor and shore == [start])
    invariant every cell in covered {
      reached.has(cell) and not drains_to(ground, start, cell) and every next: Cell {
        if are_touching(cell, next) { covered.has(next) or shore.has(next) }
      }
    }

    // Any deeper water would cover all that has been reached.
    invariant every depth: Int {
      every water: Set<Cell> {
        every box: Area {
          if holds(ground, start, depth, water, box) and floor + depth > level {
            box.covers(reached) and every cell: Cell {
              if shore.has(cell) and ground.level(cell) < floor + depth { water.has(cell) }
            }
          }
        }
      }
    }

    lowest = take_lowest(ground, edit shore)
    if ground.height(lowest) > level {
      level = ground.height(lowest)
      pool = reached
      spec held = covered
    }

    prove level == floor or holds(ground, start, level - floor, held, pool)
    reached = reached.including(lowest)
    if reached.span() > waters.max_span or is_lower(ground, lowest, start) { return (level, pool) }

    covered.add(lowest)
    spread(lowest, covered, edit shore)
  }
}

fn take_lowest(ground: Ground, edit shore: List<Cell>) -> Cell {
  claim every cell: Cell { (old shore).has(cell) == (cell == result or shore.has(cell)) }
  claim every cell in old shore { ground.level(result) <= ground.level(cell) }

  lowest = copy (shore.min_by(cell => ground.height(cell)) else panic("water always has a shore"))
  shore.retain(cell => cell != lowest)
  lowest
}

fn spread(from: Cell, covered: Set<Cell>, edit shore: List<Cell>) {
  claim every cell: Cell {
    shore.has(cell)
      == ((old shore).has(cell) or (are_touching(from, cell) and not covered.has(cell)))
  }

  for index, step in sides_and_corners {
    invariant every cell: Cell {
      is_done = any done in 0..index {
        cell.x == from.x + sides_and_corners[done].x
          and cell.y == from.y + sides_and_corners[done].y
      }

      shore.has(cell) == ((old shore).has(cell) or (is_done and not covered.has(cell)))
    }

    next = from.moved(step)
    if not covered.has(next) and not shore.has(next) { shore.push(next) }
  }
}

fn is_lower(ground: Ground, cell: Cell, other: Cell) -> Bool {
  rise = ground.height(other) - ground.height(cell)
  rise > 0 or (rise == 0 and cell.is_before(other))
}
