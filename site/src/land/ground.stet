import ./grid { Area, Cell }

// The heights of a piece of country, in meters above the water. This is all that the landform
// tests and the maps are given.
pub type Ground { pub readonly area: Area, heights: List<Int> }

pub fn Ground.new(area: Area, height_at: fn(Cell) -> Int) -> Ground {
  Ground { area, heights: area.cells().map(cell => height_at(cell)) }
}

// Claims use this in place of `height`, since it can't panic.
pub spec fn Ground.level(self, cell: Cell) -> Int { @level_at(cell.x, cell.y) }

pub spec fn Ground.level_at(self, x: Int, y: Int) -> Int {
  opaque

  @heights.get((y - @area.top) * (@area.right - @area.left + 1) + x - @area.left) else 0
}

pub fn Ground.height(self, cell: Cell) -> Int {
  claim result == @level(cell)

  if not @area.has(cell) { panic("a cell was read from beyond the ground that's known") }
  @heights[(cell.y - @area.top) * @area.width() + cell.x - @area.left]
}

// All water stands at one level, whether it's a sea, a river or a lake.
pub fn Ground.is_wet(self, cell: Cell) -> Bool { @height(cell) <= 0 }

test "a ground gives back each height, and water is whatever isn't above zero" {
  ground = Ground(Area { left: -2, top: 3, right: 1, bottom: 4 }, cell => cell.x * cell.y)
  expect ground.height(Cell { x: -2, y: 4 }) == -8
  expect ground.is_wet(Cell { x: 0, y: 3 }) and not ground.is_wet(Cell { x: 1, y: 3 })
}
