import random
import ../land/grid { sides_and_corners }
import ../land/terrain { generate }
import ../landforms/real_places { places_anchored_in }
import ./paths { is_inside }

test "every place has a figure, which starts inside its bounds" {
  county = Area.around(Cell { x: 0, y: 0 }, 90)
  seed: u32 = each(1, 2, 3, 4)
  for place in places_anchored_in(county, seed) {
    path = figure(generate(seed, place.bounds.grown(margin)), place, place.bounds)
    (x, rest) = path[1..].cut(' ')
    after = rest else ""
    y = after[..after.bytes.skip(0, ascii_set("-0123456789"))]
    expect x.to_int() is some(across) and 0 < across < place.bounds.width() * units_per_cell
    expect y.to_int() is some(down) and 0 < down < place.bounds.height() * units_per_cell
  }
}

// Whether the path goes round the middle of the cell.
fn has_cell(path: Str, cell: Cell, frame: Area) -> Bool {
  is_inside(path, F64(20 * (cell.x - frame.left) + 10), F64(20 * (cell.y - frame.top) + 10))
}

test "a crater's line goes round just the cells that its water would cover" {
  set_time_limit(2m)
  county = Area.around(Cell { x: 60, y: 60 }, 100)
  seed: u32 = each(1, 4, 2018)
  for place in places_anchored_in(county, seed) {
    if place.kind != :crater { continue }
    ground = generate(seed, place.bounds.grown(margin))
    brim = ground.height(place.anchor) + place.size
    flooded = Ground(ground.area, cell => if ground.height(cell) < brim { 0 } else { 1 })
    water = waters.trace_body(flooded, place.anchor) else panic("it doesn't hold water")
    path = figure(ground, place, place.bounds)
    expect place.bounds.grown(2)
      .cells()
      .all(cell => has_cell(path, cell, place.bounds) == water.cells.has(cell))
  }
}

// How many separate things the region encloses. What's round water is taken to join at its sides,
// and what's round land at its corners too.
fn enclosed_count(region: Region, is_water: Bool) -> Int {
  steps = sides_and_corners.filter(step => not is_water or step.x == 0 or step.y == 0)
  var rest = Set.of(region.bounds.grown(1).cells().filter(cell => not region.cells.has(cell)))
  var pieces = 0
  while not rest.is_empty() {
    pieces += 1
    var waiting: List<Cell> = [rest.key_at(0)]
    while waiting.pop() is some(cell) {
      if rest.swap_remove(cell) { waiting.extend(steps.map(step => cell.moved(step))) }
    }
  }

  // One piece is the outside.
  pieces - 1
}

fn expect_one_outline(path: Str, region: Region, is_water: Bool, frame: Area) {
  expect path.bytes.count(byte => byte == 'Z') == 1 + enclosed_count(region, is_water)
  expect region.bounds.grown(1)
    .cells()
    .all(cell => has_cell(path, cell, frame) == region.cells.has(cell))
}

test "any piece of land or water has one outline, and a ring round each thing that it encloses" (
  seed: u64,
  is_water: Bool,
) {
  var dice = random.new(seed)
  middle = Cell { x: 0, y: 0 }
  frame = Area.around(middle, 4)
  ground = Ground(frame.grown(2), cell => {
    is_alike = cell == middle or (frame.has(cell) and dice.chance(0.6))
    if is_alike == is_water { -dice.below(200) } else { 1 + dice.below(200) }
  })

  region = waters.trace_body(ground, middle) else panic("it's small enough to trace")
  expect_one_outline(shore(ground, region, frame), region, is_water, frame)
}

test "a real place has one outline, and a ring round each thing that it encloses" {
  set_time_limit(2m)
  county = Area.around(Cell { x: 0, y: 0 }, 120)
  seed: u32 = each(1, 2018)
  for place in places_anchored_in(county, seed) {
    ground = generate(seed, place.bounds.grown(margin))
    (traced, is_water) = match place.kind {
      :lake | :nested_pond => (waters.trace_body(ground, place.anchor), true)
      :island | :lake_island => (waters.trace_body(ground, place.anchor), false)
      :peninsula => (peninsulas.trace_head(ground, place), false)
      :gorge => (some(gorges.trace_floor(ground, place.anchor)), true)
      :crater => (waters.trace_body(relief.filled(ground, place), place.anchor), true)
      :peak | :pass => continue
    }

    region = traced else panic("it can be traced")
    expect_one_outline(figure(ground, place, place.bounds), region, is_water, place.bounds)
  }
}
