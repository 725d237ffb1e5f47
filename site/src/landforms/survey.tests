// These run the survey over generated country, and check it against slow, plain definitions that
// share no code with it.
import random
import ../land/grid { Cell, axes }
import ../land/terrain { Seed, generate }
import ./place { Kind }
import ./plain_gorges { plain_gorges }
import ./plain_peninsulas { plain_peninsulas }
import ./plain_relief { plain_passes, plain_peaks }

const county = Area { left: -90, top: -90, right: 89, bottom: 89 }

fn county_ground(seed: Seed) -> Ground { generate(seed, county.grown(2 * reach)) }

// Real heights seldom tie, or land exactly on a limit. Cut into terraces, they often do.
fn terraced(ground: Ground, step: Int) -> Ground {
  Ground(ground.area, cell => ground.height(cell).ceil_div(step) * step)
}

fn in_order(places: [Place]) -> List<Place> {
  places.sorted_by(place => (place.anchor.y, place.anchor.x, Int(place.kind)))
}

fn surveyed(ground: Ground, area: Area, kind: Kind) -> List<(Cell, Int, Area)> {
  survey(ground, area)
    .filter(place => place.kind == kind)
    .map(place => (place.anchor, place.size, place.bounds))
}

test "the same places are found however the country is divided" {
  set_time_limit(2m)
  seed = each(1, 2)
  var piecemeal = List<Place>()
  for piece in Area { left: -2, top: -2, right: 1, bottom: 1 }.cells() {
    area = Area.around(Cell { x: piece.x * 45 + 22, y: piece.y * 45 + 22 }, 22)
    piecemeal.append(survey(generate(u32(seed), area.grown(reach)), area))
  }

  expect in_order(piecemeal) == in_order(survey(county_ground(u32(seed)), county))
}

test "every kind of place turns up" {
  set_time_limit(2m)
  places = [1, 2, 3, 4].flat_map(seed => survey(county_ground(u32(seed)), county))
  expect Kind.all.filter(kind => not places.any(place => place.kind == kind)) == []
  expect places.all(place => place.bounds.has(place.spot) and place.bounds.span() <= 30)
}

// The body of land or water at `start`, or none if it's more than 28 cells across.
fn plain_body(ground: Ground, start: Cell) -> List<Cell>? {
  var body: List<Cell> = [start]
  var seen = Set.of([start]), bounds = Area.around(start, 0), done = 0
  while done < body.size {
    cell = body[done]
    done += 1
    for next in Area.around(cell, 1).cells() {
      is_corner = next.x != cell.x and next.y != cell.y
      if ground.is_wet(next) != ground.is_wet(start) or (is_corner and not ground.is_wet(start)) {
        continue
      }

      if seen.add(next) { body.push(next) }
      bounds = bounds.including(next)
      if bounds.span() > 28 { return none }
    }
  }

  body
}

// The body on the far side of this one's eastern tip.
fn plain_outside(ground: Ground, body: [Cell]) -> List<Cell>? {
  tip = try body.max_by(cell => cell.x)
  plain_body(ground, Cell { ..tip, x: tip.x + 1 })
}

fn plain_kind(ground: Ground, body: [Cell]) -> Kind? {
  match (ground.is_wet(body[0]), plain_outside(ground, body)) {
    (true, some(island)) if plain_outside(ground, island) is not none => :nested_pond
    (true, _) if body.size >= 12 => :lake
    (false, some(lake)) if body.size >= 3 and lake.size >= 12 => :lake_island
    (false, none) if body.size >= 3 => :island
    else => none
  }
}

test "lakes, islands and nested ponds are exactly those that a plain search finds" {
  set_time_limit(2m)
  ground = generate(each(1, 2, 3, 4), county.grown(90))
  var expected = List<(Kind, Cell, Int)>()
  for cell in county.cells() {
    if ground.is_wet(cell) == ground.is_wet(cell.to_north()) { continue }
    body = plain_body(ground, cell) else continue
    if body.any(other => (other.y, other.x) < (cell.y, cell.x)) { continue }
    expected.push((plain_kind(ground, body) else continue, cell, body.size))
  }

  found = survey(ground, county)
    .filter(place => place.kind is :lake | :island | :lake_island | :nested_pond)
  expect found.map(place => (place.kind, place.anchor, place.size)) == expected
}

test "digging a canal across a peninsula's neck makes an island of just its size" {
  set_time_limit(2m)
  ground = county_ground(each(1, 2, 3, 4))
  var severed = Set<Cell>()
  for place in survey(ground, county).filter(found => found.kind == :peninsula) {
    along = Cell { x: place.facing.y.abs(), y: place.facing.x.abs() }
    var canal = List<Cell>()
    while not ground.is_wet(place.anchor.moved(along, canal.size)) {
      canal.push(place.anchor.moved(along, canal.size))
    }

    dug = Ground(place.bounds.grown(30), cell => if canal.has(cell) {
      0
    } else {
      ground.height(cell)
    })

    island = plain_body(dug, place.spot) else panic("it's still joined to the mainland")
    expect canal.size <= 6 and plain_body(ground, place.spot) is none
    expect not ground.is_wet(place.spot) and island.size == place.size

    // No land belongs to two peninsulas, which would give it two names.
    for cell in island { expect severed.add(cell) and place.bounds.has(cell) }
  }
}

test "a crater holds water to its depth, and not a meter more" {
  set_time_limit(2m)
  ground = county_ground(each(1, 2, 3, 4))
  for place in survey(ground, county).filter(found => found.kind == :crater) {
    floor = ground.height(place.spot)
    for (depth, should_hold) in [(place.size - 1, true), (place.size, false)] {
      filled = Ground(place.bounds.grown(30), cell => ground.height(cell) - floor - depth)
      holds = plain_body(filled, place.spot) is some(pool)
        and pool.all(cell => place.bounds.has(cell) and ground.height(cell) >= floor)
      expect holds == should_hold
    }
  }
}

// The bounds of the water when the hollow at `floor` is filled this deep, or none if it has
// spilled.
fn plain_pool(ground: Ground, floor: Cell, depth: Int) -> Area? {
  bottom = ground.height(floor)
  var pool: List<Cell> = [floor]
  var seen = Set.of([floor]), bounds = Area.around(floor, 0), done = 0
  while done < pool.size {
    cell = pool[done]
    done += 1
    for next in Area.around(cell, 1).cells() {
      height = ground.height(next)
      if height >= bottom + depth or not seen.add(next) { continue }
      pool.push(next)
      bounds = bounds.including(next)
      if (height, next.y, next.x) < (bottom, floor.y, floor.x) or bounds.span() > 28 { return none }
    }
  }

  bounds
}

// Tries filling every dry cell a meter at a time. Gives each crater's lowest cell, its depth, and
// the bounds of its water.
fn plain_craters(ground: Ground, area: Area) -> List<(Cell, Int, Area)> {
  var craters = List<(Cell, Int, Area)>()
  for floor in area.cells().filter(cell => not ground.is_wet(cell)) {
    var depth = 100
    var pool = plain_pool(ground, floor, depth) else continue
    while plain_pool(ground, floor, depth + 1) is some(deeper) {
      depth += 1
      pool = deeper
    }

    craters.push((floor, depth, pool))
  }

  craters
}

test "craters are exactly the hollows that a plain filling finds, and as deep and as wide" {
  set_time_limit(2m)
  ground = county_ground(each(1, 2, 3, 4, 2018))
  expect surveyed(ground, county, :crater) == plain_craters(ground, county)
}

type Offset = Int where 0 <= it <= 5
type Length = Int where 1 <= it <= 30

// A straight trench with a flat floor. With so few starts and floors, trenches often meet and tie.
type Trench { x: Offset, y: Offset, axis: Int where 0 <= it < 4, length: Length, floor: Offset }

fn Trench.has(self, cell: Cell) -> Bool {
  along = max((cell.x - @x).abs(), (cell.y - @y).abs())
  along < @length and Cell { x: @x, y: @y }.moved(axes[@axis], along) == cell
}

test "trenches in a plateau make just the craters that a plain filling finds" (
  trenches: List<Trench>,
) {
  set_time_limit(2m)
  starts = Area { left: 0, top: 0, right: 5, bottom: 5 }
  ground = Ground(starts.grown(reach), cell => {
    trench = trenches.last_where(dug => dug.has(cell)) else return 103
    [0, 1, 3, 4, 101, 102][trench.floor]
  })

  expect surveyed(ground, starts, :crater) == plain_craters(ground, starts)
}

test "a gorge is water between two walls that are as high as it's said to be deep" {
  set_time_limit(2m)
  ground = county_ground(each(1, 2, 3, 4))
  for place in survey(ground, county).filter(found => found.kind == :gorge) {
    walls = Area.around(place.spot, 4)
      .cells()
      .filter(cell => ground.height(cell) >= place.size)
      .map(cell => cell.moved(place.spot, -1))
    expect ground.is_wet(place.spot) and place.size >= 150

    // Two of them lie in exactly opposite directions.
    expect walls.any(a => walls.any(b => a.x * b.y == a.y * b.x and a.x * b.x + a.y * b.y < 0))
  }
}

test "peaks and passes are exactly those that a plain search finds" {
  set_time_limit(2m)
  ground = terraced(county_ground(each(1, 2, 3, 4, 2018)), each(1, 10, 50))
  expect surveyed(ground, county, :peak) == plain_peaks(ground, county)
  expect surveyed(ground, county, :pass) == plain_passes(ground, county)
}

test "gorges are exactly those that a plain search finds, and as deep and as long" {
  set_time_limit(2m)
  ground = terraced(county_ground(each(1, 2, 3, 4, 2018)), each(1, 50))
  expect surveyed(ground, county, :gorge) == plain_gorges(ground, county)
}

test "peninsulas are exactly those that digging every canal finds" {
  set_time_limit(2m)
  ground = county_ground(each(1, 2, 3, 4, 2018))
  expect surveyed(ground, county, :peninsula) == plain_peninsulas(ground, county)
}

// The middle 16 by 16 cells are mostly land, in a sea that's east of the mainland.
fn ragged_coast(seed: u64) -> Ground {
  var dice = random.new(seed)
  Ground(Area.around(Cell { x: 0, y: 0 }, 70), cell => {
    is_land = cell.x < -8 or (cell.x < 8 and -8 <= cell.y < 8 and dice.chance(0.62))
    if is_land { 1 } else { 0 }
  })
}

test "a ragged coast has just the peninsulas that digging every canal finds" (seed: u64) {
  set_time_limit(2m)
  (ground, area) = (ragged_coast(seed), Area.around(Cell { x: 0, y: 0 }, 8))
  expect surveyed(ground, area, :peninsula) == plain_peninsulas(ground, area)
}

// A straight river 8 km long, whose walls rise and fall at random, and now and then break off.
fn walled_river(seed: u64) -> Ground {
  var dice = random.new(seed)
  Ground(Area { left: 0, top: 0, right: 79, bottom: 0 }.grown(reach), cell => match cell.y.abs() {
    0 => 0
    4 if 0 <= cell.x < 80 => 149 + dice.below(60)
    else => 1
  })
}

test "a long river has just the gorges that a plain search finds, and they share no water" (
  seed: u64,
) {
  set_time_limit(2m)
  (ground, river) = (walled_river(seed), Area { left: 0, top: 0, right: 79, bottom: 0 })
  found = surveyed(ground, river, :gorge)
  expect found == plain_gorges(ground, river)

  floors = found.map(((_, _, with_walls)) => with_walls.grown(-4))
  for index in 1..floors.size { expect floors[index - 1].right < floors[index].left }
}
