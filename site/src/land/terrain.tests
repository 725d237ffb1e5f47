test "a cell has one height, whichever area it's generated with" (seed: Seed, x: i32, y: i32) {
  cell = Cell { x, y }
  alone = generate(seed, Area.around(cell, 0))
  in_corner = generate(seed, Area.around(Cell { x: cell.x + 3, y: cell.y - 3 }, 3))
  expect alone.height(cell) == in_corner.height(cell)
}

test "there's water, lowland and mountain both near the start and very far from it" {
  area = Area.around(Cell { x: each(0, -1_000_000_000), y: 0 }, 100)
  ground = generate(1, area)
  heights = area.cells().map(cell => ground.height(cell))
  expect heights.count(height => height <= 0) > heights.size / 10
  expect heights.count(height => 0 < height < 200) > heights.size / 10
  expect heights.any(height => height > 700)
}

test "another seed makes another country" {
  area = Area.around(Cell { x: 0, y: 0 }, 5)
  expect generate(1, area) != generate(2, area)
}
