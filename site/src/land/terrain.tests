test "a cell has one height, whichever area it's generated with" (seed: Seed, x: i32, y: i32) {
  cell = Cell { x, y }
  alone = generate(seed, Area.around(cell, 0))
  in_corner = generate(seed, Area.around(Cell { x: cell.x + 3, y: cell.y - 3 }, 3))
  expect alone.height(cell) == in_corner.height(cell)
}

test "there's water, lowland and mountain both near the start and very far from it" {
  area = Area.around(Cell { x: each(0, -1_000_000_000), y: 0 }, 100)
  ground = generate(1, area)
  heights = area.cells().map(cell => ground.height(cell))
  expect heights.count(height => height <= 0) > heights.size / 10
  expect heights.count(height => 0 < height < 200) > heights.size / 10
  expect heights.any(height => height > 700)
}

test "another seed makes another country" {
  area = Area.around(Cell { x: 0, y: 0 }, 5)
  expect generate(1, area) != generate(2, area)
}

// A saved book holds only a seed, so it relies on every height staying just as it is. If one of the
// tests below fails, don't update its figures unless the book gets a new storage key too.

fn height_at(seed: Seed, x: Int, y: Int) -> Int {
  generate(seed, Area.around(Cell { x, y }, 0)).height(Cell { x, y })
}

test height_at {
  2018, 0, 0                  => 81
  2018, 21, 6                 => 1253  // The summit of Pebbleley Tor.
  2018, -19, 16               => 330   // The floor of Cousin Horace's Eggcup.
  2018, -1_000_000, 1_000_000 => 561
}

fn square_at(x: Int, y: Int) -> Area { Area.around(Cell { x, y }, 100) }

// This changes if any one height in a 20 km square does, even by a meter.
fn fingerprint(seed: Seed, x: Int, y: Int) -> Int {
  ground = generate(seed, square_at(x, y))
  var sum = 0
  for cell in ground.area.cells() {
    sum = (sum * 10_007 + ground.height(cell)).floor_mod(1_000_000_007)
  }

  sum
}

// A seed, the middle of a square, and its fingerprint.
const pinned: List<(Seed, Int, Int, Int)> = [
  (2018, 0, 0, 694_631_704),
  (2018, 500, -300, 114_962_048),
  (0, 0, 0, 939_588_891),
  (1, 0, 0, 76_828_260),
  (4_294_967_295, 0, 0, 127_366_744),
  (5, 100_000_000, -100_000_000, 292_332_118),
]

test "every height is what it was when the first books were written" {
  set_time_limit(2m)
  (seed, x, y, expected) = each(pinned)
  expect fingerprint(seed, x, y) == expected
}

test "the pinned squares have every shape of landmark in them" {
  shapes = pinned.flat_map(((seed, x, y, _)) => {
    blocks = square_at(x, y).grown(-landmark_spacing).in_blocks(landmark_spacing)
    blocks.filter_map(block => Country(seed).landmark(block)?.shape)
  })

  expect shapes.any(shape => shape is :volcano(_, _))
  expect shapes.any(shape => shape is :twin_hills(_, _))
  expect shapes.any(shape => shape is :headland(_, _, _))
  expect [1, 2, 3].all(
    count => shapes.any(shape => shape is :basin(shores) and shores.size == count)
  )
}

test "a cell that's sounded by itself has the same height" {
  area = Area.around(Cell { x: 0, y: 0 }, 70)
  ground = generate(2018, area)
  var sounder = Sounder(2018)
  expect area.cells().all(cell => sounder.height(cell) == ground.height(cell))
}
