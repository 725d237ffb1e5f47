// Traces connected bodies of land or water.
import ../land/grid { Area, Cell, sides_and_corners }
import ../land/ground { Ground }

pub type Region { pub readonly cells: Set<Cell>, pub readonly bounds: Area }

// Water flows between cells that touch at a corner, and so land doesn't join there. That way a
// stream and a causeway can never cross.
pub spec fn are_joined(ground: Ground, a: Cell, b: Cell) -> Bool {
  (across, down) = ((a.x - b.x).abs(), (a.y - b.y).abs())
  if ground.level(a) <= 0 {
    ground.level(b) <= 0 and max(across, down) == 1
  } else {
    ground.level(b) > 0 and across + down == 1
  }
}

// The cells lie within `bounds`, and nothing else is joined to them.
pub spec fn is_cut_off(ground: Ground, cells: Set<Cell>, bounds: Area) -> Bool {
  every cell in cells {
    bounds.has(cell) and every next: Cell {
      if are_joined(ground, cell, next) { cells.has(next) }
    }
  }
}

// Land that's no part of any island of up to 2.8 km across.
pub spec fn is_mainland(ground: Ground, cell: Cell) -> Bool {
  ground.level(cell) > 0 and every island: Set<Cell> {
    every bounds: Area {
      if island.has(cell) and is_cut_off(ground, island, bounds) { not bounds.fits_in_square(28) }
    }
  }
}

fn joined_to(ground: Ground, cell: Cell) -> List<Cell> {
  claim every other: Cell {
    if are_joined(ground, cell, other) { result.has(other) }
  }

  claim every other in result { are_joined(ground, cell, other) }

  is_wet = ground.is_wet(cell)
  var joined = List<Cell>()

  // This goes through the three-by-three block round the cell, in reading order.
  for index in 0..9 {
    invariant every other: Cell {
      if are_joined(ground, cell, other) and 3 * (other.y - cell.y) + other.x - cell.x + 4 < index {
        joined.has(other)
      }
    }

    step = Cell { x: index % 3 - 1, y: index / 3 - 1 }
    distance = step.x.abs() + step.y.abs()
    next = cell.moved(step)
    if (distance == 1 or (distance == 2 and is_wet)) and ground.is_wet(next) == is_wet {
      joined.push(next)
    }
  }

  joined
}

// All the land or water that's joined to `start`, without crossing a fence. It's none if that
// and the area `beside` don't fit together in a square of `max_span` cells.
pub fn flood(
  ground: Ground,
  start: Cell,
  max_span: Int,
  beside: Area,
  is_fenced: pure fn(Cell) -> Bool,
) -> Region? {
  // It's all water or all land, and lies within its bounds.
  claim if result is some(region) {
    region.cells.has(start) and every cell in region.cells {
      (ground.level(cell) <= 0) == (ground.level(start) <= 0) and region.bounds.has(cell)
    }
  }

  // It has no outlet: wherever it stops, there's a shore or the fence.
  claim if result is some(region) {
    every cell in region.cells {
      every next: Cell {
        if are_joined(ground, cell, next) { region.cells.has(next) or is_fenced(next) }
      }
    }
  }

  // It never gives up on a body that fits.
  claim every body: Set<Cell> {
    every box: Area {
      if body.has(start) and is_cut_off(ground, body, box) and box.covers(beside) {
        result is not none or not box.fits_in_square(max_span)
      }
    }
  }

  var cells = Set<Cell>(), bounds = beside.including(start)
  var waiting: List<Cell> = [start]
  cells.add(start)
  loop {
    invariant every found in waiting { cells.has(found) }
    invariant every found in cells { (ground.level(found) <= 0) == (ground.level(start) <= 0) }
    invariant every done in cells {
      every next: Cell {
        if are_joined(ground, done, next) {
          waiting.has(done) or cells.has(next) or is_fenced(next)
        }
      }
    }

    invariant has_not_strayed(ground, start, beside, cells, bounds)

    cell = waiting.pop() else break
    if bounds.span() > max_span { return none }
    neighbors = joined_to(ground, cell)
    for index, neighbor in neighbors {
      invariant every done in cells {
        every next: Cell {
          if are_joined(ground, done, next) {
            done == cell or waiting.has(done) or cells.has(next) or is_fenced(next)
          }
        }
      }

      invariant has_not_strayed(ground, start, beside, cells, bounds)
      invariant every next in neighbors[..index] { cells.has(next) or is_fenced(next) }

      if cells.has(neighbor) or is_fenced(neighbor) { continue }
      cells.add(neighbor)
      waiting.push(neighbor)
      bounds = bounds.including(neighbor)
    }
  }

  Region { cells, bounds }
}

// All that a flood has found so far belongs to the body at `start`.
spec fn has_not_strayed(
  ground: Ground,
  start: Cell,
  beside: Area,
  cells: Set<Cell>,
  bounds: Area,
) -> Bool {
  every body: Set<Cell> {
    every box: Area {
      if body.has(start) and is_cut_off(ground, body, box) and box.covers(beside) {
        box.covers(bounds) and every found in cells { body.has(found) }
      }
    }
  }
}

pub fn Region.first(self) -> Cell {
  @cells.keys().min_by(cell => (cell.y, cell.x)) else panic("a region is never empty")
}

// A cell that's well inside the region. The middle of its bounds won't do, since for a lake that's
// often on an island.
pub fn Region.heart(self) -> Cell {
  middle = @bounds.middle()
  deepest = @cells.keys().min_by(cell => {
    room = sides_and_corners.count(step => @cells.has(cell.moved(step, 2)))
    (-room, (cell.x - middle.x).abs() + (cell.y - middle.y).abs())
  })

  deepest else panic("a region is never empty")
}
