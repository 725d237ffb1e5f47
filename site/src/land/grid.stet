// The country is an endless grid of square cells. x runs east and y runs south.
import json { Json }

// A cell is 100 meters on a side, so counting cells gives an area in hectares.
pub const cell_meters = 100

pub data Cell { x: Int, y: Int }
Cell is Json

// The steps to a cell's eight neighbors.
pub const sides_and_corners = [
  Cell { x: 1, y: 0 },
  Cell { x: 1, y: 1 },
  Cell { x: 0, y: 1 },
  Cell { x: -1, y: 1 },
  Cell { x: -1, y: 0 },
  Cell { x: -1, y: -1 },
  Cell { x: 0, y: -1 },
  Cell { x: 1, y: -1 },
]

// One step along each of the four straight lines that run through a cell.
pub const axes = [
  Cell { x: 1, y: 0 },
  Cell { x: 0, y: 1 },
  Cell { x: 1, y: 1 },
  Cell { x: -1, y: 1 },
]

pub fn Cell.moved(self, step: Cell, times: Int = 1) -> Cell {
  Cell { x: @x + step.x * times, y: @y + step.y * times }
}

pub fn Cell.to_north(self) -> Cell { Cell { x: @x, y: @y - 1 } }

// The same step, turned through a right angle.
pub fn Cell.turned(self) -> Cell {
  claim result.x * @x + result.y * @y == 0
  claim result.x * result.x + result.y * result.y == @x * @x + @y * @y

  Cell { x: -@y, y: @x }
}

// If the grid is cut into square blocks of this size, the block that the cell is in.
pub fn Cell.block(self, size: Int) -> Cell { Cell { x: @x.floor_div(size), y: @y.floor_div(size) } }

// Reading order, which settles every tie between two cells.
pub fn Cell.is_before(self, other: Cell) -> Bool {
  @y < other.y or (@y == other.y and @x < other.x)
}

// A rectangle of cells, which includes all four of its edges.
pub data Area { left: Int, top: Int, right: Int, bottom: Int }
Area is Json

pub fn Area.around(cell: Cell, radius: Int) -> Area {
  Area {
    left: cell.x - radius,
    top: cell.y - radius,
    right: cell.x + radius,
    bottom: cell.y + radius,
  }
}

pub fn Area.width(self) -> Int { @right - @left + 1 }
pub fn Area.height(self) -> Int { @bottom - @top + 1 }
pub fn Area.span(self) -> Int { max(@width(), @height()) }

// Claims use this in place of `span`, since it can't overflow.
pub spec fn Area.fits_in_square(self, side: Int) -> Bool {
  @right - @left < side and @bottom - @top < side
}

// It doesn't touch the limits of an Int, where a cell would have no neighbor.
pub spec fn Area.has_room_round_it(self) -> Bool {
  min(@left, @top) > Int.min_value() and max(@right, @bottom) < Int.max_value()
}

pub fn Area.middle(self) -> Cell {
  Cell { x: (@left + @right).floor_div(2), y: (@top + @bottom).floor_div(2) }
}

pub fn Area.has(self, cell: Cell) -> Bool {
  @left <= cell.x <= @right and @top <= cell.y <= @bottom
}

pub fn Area.covers(self, other: Area) -> Bool {
  claim if result {
    every cell: Cell {
      if other.has(cell) { @has(cell) }
    }
  }

  @left <= other.left and other.right <= @right and @top <= other.top and other.bottom <= @bottom
}

// The shortest move that would bring all of `other` into the area, if there's room for it.
pub fn Area.move_to_cover(self, other: Area) -> Cell {
  Cell {
    x: min(0, other.left - @left) + max(0, other.right - @right),
    y: min(0, other.top - @top) + max(0, other.bottom - @bottom),
  }
}

pub fn Area.grown(self, margin: Int) -> Area {
  Area {
    left: @left - margin,
    top: @top - margin,
    right: @right + margin,
    bottom: @bottom + margin,
  }
}

pub fn Area.including(self, cell: Cell) -> Area {
  Area {
    left: min(@left, cell.x),
    top: min(@top, cell.y),
    right: max(@right, cell.x),
    bottom: max(@bottom, cell.y),
  }
}

pub fn Area.joined(self, other: Area) -> Area {
  @including(Cell { x: other.left, y: other.top })
    .including(Cell { x: other.right, y: other.bottom })
}

pub fn Area.meets(self, other: Area) -> Bool {
  @left <= other.right and other.left <= @right and @top <= other.bottom and other.top <= @bottom
}

// The part that's in both.
pub fn Area.within(self, other: Area) -> Area {
  Area {
    left: max(@left, other.left),
    top: max(@top, other.top),
    right: min(@right, other.right),
    bottom: min(@bottom, other.bottom),
  }
}

pub fn Area.nearest_to(self, cell: Cell) -> Cell {
  Cell { x: max(@left, min(@right, cell.x)), y: max(@top, min(@bottom, cell.y)) }
}

pub fn Area.all(self, holds: pure fn(Cell) -> Bool) -> Bool {
  claim if result {
    every cell: Cell {
      if @has(cell) { holds(cell) }
    }
  }

  for y in @top..=@bottom {
    invariant every cell: Cell {
      if @has(cell) and cell.y < y { holds(cell) }
    }

    for x in @left..=@right {
      invariant every cell: Cell {
        if @has(cell) and cell.y == y and cell.x < x { holds(cell) }
      }

      if not holds(Cell { x, y }) { return false }
    }
  }

  true
}

// Every cell, in reading order.
pub fn Area.cells(self) -> List<Cell> {
  claim every cell: Cell { result.has(cell) == @has(cell) }

  var cells = List<Cell>()
  for y in @top..=@bottom {
    for x in @left..=@right {
      invariant every cell: Cell {
        cells.has(cell) == (@has(cell) and (cell.y, cell.x) < (y, x))
      }

      cells.push(Cell { x, y })
    }
  }

  cells
}

// The blocks of this size that the area touches.
pub fn Area.blocks(self, size: Int) -> Area {
  first = Cell { x: @left, y: @top }.block(size)
  Area.around(first, 0).including(Cell { x: @right, y: @bottom }.block(size))
}

pub fn Area.in_blocks(self, size: Int) -> List<Cell> { @blocks(size).cells() }

expect Area { left: -1, top: 0, right: 9, bottom: 9 }.in_blocks(10).map(block => block.x) == [-1, 0]
expect Area.around(Cell { x: -3, y: 5 }, 2).middle() == Cell { x: -3, y: 5 }
expect Area { left: 0, top: 0, right: 3, bottom: 1 }.cells().size == 8
expect Area { left: 0, top: 0, right: 3, bottom: 1 }.span() == 4
