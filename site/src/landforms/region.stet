// Traces connected bodies of land or water.
import ../land/grid { Area, Cell, sides_and_corners }
import ../land/ground { Ground }

part proofs/region

pub type Region { pub readonly cells: Set<Cell>, pub readonly bounds: Area }

// Water flows between cells that touch at a corner, and so land doesn't join there. That way a
// stream and a causeway can never cross.
pub spec fn are_joined(ground: Ground, a: Cell, b: Cell) -> Bool {
  opaque

  claim if result { (ground.level(a) <= 0) == (ground.level(b) <= 0) }

  (across, down) = ((a.x - b.x).abs(), (a.y - b.y).abs())
  if ground.level(a) <= 0 {
    ground.level(b) <= 0 and max(across, down) == 1
  } else {
    ground.level(b) > 0 and across + down == 1
  }
}

// The cells lie within `bounds`, and nothing else is joined to them.
pub spec fn is_cut_off(ground: Ground, cells: Set<Cell>, bounds: Area) -> Bool {
  every cell in cells {
    bounds.has(cell) and every next: Cell {
      if are_joined(ground, cell, next) { cells.has(next) }
    }
  }
}

// Every cell but the first is joined to an earlier one.
pub spec fn is_one_piece(ground: Ground, cells: Set<Cell>) -> Bool {
  opaque

  every later in 1..cells.size {
    any earlier in 0..later {
      are_joined(ground, cells.key_at(earlier), cells.key_at(later))
    }
  }
}

pub spec fn is_at_most_across(cells: Set<Cell>, span: Int) -> Bool {
  every a in cells {
    every b in cells { a.x - b.x < span and a.y - b.y < span }
  }
}

pub spec fn is_water(ground: Ground, cells: Set<Cell>) -> Bool {
  every cell in cells { ground.level(cell) <= 0 }
}

pub spec fn is_land(ground: Ground, cells: Set<Cell>) -> Bool {
  every cell in cells { ground.level(cell) > 0 }
}

// The cells are the whole of one lake or island, and nothing else, and they lie within `bounds`.
pub spec fn is_body(ground: Ground, cells: Set<Cell>, bounds: Area) -> Bool {
  (is_water(ground, cells) or is_land(ground, cells))
    and is_one_piece(ground, cells)
    and is_cut_off(ground, cells, bounds)
    and is_at_most_across(cells, 28)
}

// No smaller rectangle than `bounds` would hold both the cells and the area `beside`.
pub spec fn is_tight(bounds: Area, cells: Set<Cell>, beside: Area) -> Bool {
  opaque

  (bounds.left == beside.left or any cell in cells { cell.x == bounds.left })
    and (bounds.top == beside.top or any cell in cells { cell.y == bounds.top })
    and (bounds.right == beside.right or any cell in cells { cell.x == bounds.right })
    and (bounds.bottom == beside.bottom or any cell in cells { cell.y == bounds.bottom })
}

// Land that's no part of any island of up to 2.8 km across.
pub spec fn is_mainland(ground: Ground, cell: Cell) -> Bool {
  ground.level(cell) > 0 and every island: Set<Cell> {
    every bounds: Area {
      if island.has(cell) and is_cut_off(ground, island, bounds) { not bounds.fits_in_square(28) }
    }
  }
}

// Water that's no part of any lake.
pub spec fn is_open_water(ground: Ground, cell: Cell) -> Bool {
  ground.level(cell) <= 0 and every lake: Set<Cell> {
    every bounds: Area {
      if lake.has(cell) and is_water(ground, lake) and is_cut_off(ground, lake, bounds) {
        not bounds.fits_in_square(28)
      }
    }
  }
}

fn joined_to(ground: Ground, cell: Cell) -> List<Cell> {
  claim every other: Cell {
    if are_joined(ground, cell, other) { result.has(other) }
  }

  claim every other in result { are_joined(ground, cell, other) }

  is_wet = ground.is_wet(cell)
  var joined = List<Cell>()

  // This goes through the three-by-three block round the cell, in reading order.
  for index in 0..9 {
    invariant every other: Cell {
      if are_joined(ground, cell, other) and 3 * (other.y - cell.y) + other.x - cell.x + 4 < index {
        joined.has(other)
      }
    }

    step = Cell { x: index % 3 - 1, y: index / 3 - 1 }
    distance = step.x.abs() + step.y.abs()
    next = cell.moved(step)
    if (distance == 1 or (distance == 2 and is_wet)) and ground.is_wet(next) == is_wet {
      joined.push(next)
    }
  }

  joined
}

// All the land or water that's joined to `start`, without crossing a fence. It's none if that
// and the area `beside` don't fit together in a square of `max_span` cells.
pub fn flood(
  ground: Ground,
  start: Cell,
  max_span: Int,
  beside: Area,
  is_fenced: pure fn(Cell) -> Bool,
) -> Region? {
  // It's all water or all land, and lies within its bounds.
  claim if result is some(region) {
    region.cells.has(start) and every cell in region.cells {
      (ground.level(cell) <= 0) == (ground.level(start) <= 0) and region.bounds.has(cell)
    }
  }

  // It has no outlet: wherever it stops, there's a shore or the fence.
  claim if result is some(region) {
    every cell in region.cells {
      every next: Cell {
        if are_joined(ground, cell, next) { region.cells.has(next) or is_on_fence(next, is_fenced) }
      }
    }
  }

  // It never gives up on a body that fits.
  claim every body: Set<Cell> {
    every box: Area {
      if body.has(start) and is_cut_off(ground, body, box) and box.covers(beside) {
        result is not none or not box.fits_in_square(max_span)
      }
    }
  }

  // It takes in nothing more than that, and is no wider than it has to be.
  claim if result is some(region) {
    is_one_piece(ground, region.cells)
      and every cell in region.cells { cell == start or not is_fenced(cell) }
  }

  claim if result is some(region) {
    region.bounds.covers(beside)
      and region.bounds.fits_in_square(max_span)
      and is_tight(region.bounds, region.cells, beside)
  }

  var region = Region(start, beside)
  var waiting: List<Cell> = [start]
  loop {
    invariant region.cells.has(start) and region.bounds.covers(beside)
    invariant is_one_piece(ground, region.cells) and is_tight(region.bounds, region.cells, beside)
    invariant waiting.size > 0 or region.bounds.fits_in_square(max_span)
    invariant every found in waiting { region.cells.has(found) }
    invariant every found in region.cells {
      (ground.level(found) <= 0) == (ground.level(start) <= 0)
        and region.bounds.has(found)
        and (found == start or not is_fenced(found))
    }

    invariant has_no_outlet_but(ground, region.cells, waiting, is_fenced)

    spec (before, was_waiting) = (region, waiting)
    cell = waiting.pop() else break
    if region.bounds.span() > max_span {
      proof has_not_strayed(ground, start, beside, region.cells, region.bounds)
      return none
    }

    fresh = open_neighbors(ground, cell, region.cells, is_fenced)
    region.take_in(fresh)
    waiting.extend(fresh)
    proof stays_one_piece(ground, before.cells, region.cells, cell)
    proof stays_tight(before, region, beside)
    proof gains_no_outlet(
      ground, before.cells, region.cells, was_waiting, waiting, fresh, is_fenced,
    )
  }

  region
}

fn open_neighbors(
  ground: Ground,
  cell: Cell,
  found: Set<Cell>,
  is_fenced: pure fn(Cell) -> Bool,
) -> List<Cell> {
  claim every next in result { are_joined(ground, cell, next) and not is_fenced(next) }
  claim every next: Cell {
    if are_joined(ground, cell, next) {
      result.has(next) or found.has(next) or is_on_fence(next, is_fenced)
    }
  }

  joined_to(ground, cell).filter(next => not found.has(next) and not ask(is_fenced, next))
}

// A fence may panic beyond the known ground, and a claim can only say that a named call returns.
fn ask(is_fenced: pure fn(Cell) -> Bool, cell: Cell) -> Bool { is_fenced(cell) }

spec fn is_on_fence(cell: Cell, is_fenced: pure fn(Cell) -> Bool) -> Bool {
  ask(is_fenced, cell) returns _ and ask(is_fenced, cell)
}

fn Region.new(start: Cell, beside: Area) -> Region {
  claim result.cells.size == 1 and every cell: Cell { result.cells.has(cell) == (cell == start) }
  claim result.bounds.has(start) and result.bounds.covers(beside)
  claim is_tight(result.bounds, result.cells, beside)

  var cells = Set<Cell>()
  cells.add(start)
  Region { cells, bounds: beside.including(start) }
}

fn Region.take_in(edit self, more: [Cell]) {
  claim (old @cells).keys().is_prefix_of(@cells.keys())
  claim every cell: Cell {
    @cells.has(cell) == ((old @cells).has(cell) or more.has(cell))
  }

  claim @bounds.covers(old @bounds) and every cell in more { @bounds.has(cell) }
  claim is_tight(@bounds, @cells, old @bounds)

  for cell in more {
    @cells.add(cell)
    @bounds = @bounds.including(cell)
  }
}

pub fn Region.first(self) -> Cell {
  claim @cells.has(result) and every cell in @cells { not cell.is_before(result) }

  @cells.keys().min_by(cell => (cell.y, cell.x)) else panic("a region is never empty")
}

// A cell that's well inside the region. The middle of its bounds won't do, since for a lake that's
// often on an island.
pub fn Region.heart(self) -> Cell {
  claim @cells.has(result)

  middle = @bounds.middle()
  deepest = @cells.keys().min_by(cell => {
    room = sides_and_corners.count(step => @cells.has(cell.moved(step, 2)))
    (-room, (cell.x - middle.x).abs() + (cell.y - middle.y).abs())
  })

  deepest else panic("a region is never empty")
}
