// The test for a gorge, which is a stretch of water with high walls close by on both sides.
import ../land/grid { Area, Cell, axes }
import ../land/ground { Ground }
import ./place { Place }
import ./region {
  Region, are_joined, flood, has_whole_piece, is_at_most_across, is_one_piece, is_tight,
}
import ./waters

part proofs/gorges

pub const wall_reach = 4
pub const min_depth = 150
pub const min_length = 6

// In endless country the search for deeper water has to stop somewhere. So a river that's walled in
// for longer than the widest lake can have several gorges, but they never overlap.
const search_radius = waters.max_span - 1

// How much of a gorge is drawn, and has to be in view, on each side of its deepest point.
const floor_radius = 8

// The highest ground within four straight steps of the cell, or three diagonal ones.
spec fn wall_top(ground: Ground, cell: Cell, east: Int, south: Int) -> Int {
  opaque

  last = if east != 0 and south != 0 { 3 } else { 4 }
  max(
    max(level_toward(ground, cell, east, south, 1), level_toward(ground, cell, east, south, 2)),
    max(level_toward(ground, cell, east, south, 3), level_toward(ground, cell, east, south, last)),
  )
}

spec fn level_toward(ground: Ground, cell: Cell, east: Int, south: Int, steps: Int) -> Int {
  ground.level_at(cell.x + steps * east, cell.y + steps * south)
}

// The greatest height that two walls both reach, on opposite sides of this water.
spec fn true_depth(ground: Ground, cell: Cell) -> Int {
  opaque

  if ground.level(cell) > 0 { return 0 }
  straight = max(lower_wall(ground, cell, 1, 0), lower_wall(ground, cell, 0, 1))
  diagonal = max(lower_wall(ground, cell, 1, 1), lower_wall(ground, cell, -1, 1))
  max(0, max(straight, diagonal))
}

spec fn lower_wall(ground: Ground, cell: Cell, east: Int, south: Int) -> Int {
  min(wall_top(ground, cell, east, south), wall_top(ground, cell, -east, -south))
}

// One unbroken piece of water, all of which has walls of 150 m.
spec fn is_stretch(ground: Ground, water: Set<Cell>) -> Bool {
  is_one_piece(ground, water) and every cell in water { true_depth(ground, cell) >= 150 }
}

spec fn is_within(a: Cell, b: Cell, radius: Int) -> Bool {
  (a.x - b.x).abs() <= radius and (a.y - b.y).abs() <= radius
}

// It's the stretch that runs through `middle`, all the way out to `radius` and no further.
spec fn is_stretch_around(ground: Ground, water: Set<Cell>, middle: Cell, radius: Int) -> Bool {
  water.has(middle) and is_stretch(ground, water) and every cell in water {
    is_within(cell, middle, radius) and every next: Cell {
      if are_joined(ground, cell, next)
          and is_within(next, middle, radius)
          and true_depth(ground, next) >= 150 {
        water.has(next)
      }
    }
  }
}

spec fn is_deepest(ground: Ground, deepest: Cell, water: Set<Cell>) -> Bool {
  water.has(deepest) and every cell in water {
    (-true_depth(ground, deepest), deepest.y, deepest.x)
      <= (-true_depth(ground, cell), cell.y, cell.x)
  }
}

// Its floor is 600 m long, its size is the greatest depth there, and its bounds hold the walls.
spec fn describes(ground: Ground, gorge: Place, floor: Set<Cell>) -> Bool {
  is_stretch_around(ground, floor, gorge.anchor, 8)
    and not is_at_most_across(floor, 5)
    and is_deepest(ground, gorge.anchor, floor)
    and gorge.size == true_depth(ground, gorge.anchor)
    and gorge.spot == gorge.anchor
    and every cell in floor {
      every near: Cell {
        if is_within(near, cell, 4) { gorge.bounds.has(near) }
      }
    }
}

// None of its water is deeper, for 2.7 km each way.
spec fn is_unrivaled(ground: Ground, anchor: Cell) -> Bool {
  opaque

  every water: Set<Cell> {
    if water.has(anchor)
        and is_stretch(ground, water)
        and every cell in water { is_within(cell, anchor, 27) } {
      is_deepest(ground, anchor, water)
    }
  }
}

pub spec fn is_gorge(ground: Ground, place: Place) -> Bool {
  opaque

  place.kind == :gorge
    and is_unrivaled(ground, place.anchor)
    and any floor: Set<Cell> { describes(ground, place, floor) }
}

// The cell is the deepest of a whole stretch, from end to end, that's at least 600 m long.
pub spec fn is_bottom_of_gorge(ground: Ground, deepest: Cell) -> Bool {
  opaque

  any water: Set<Cell> {
    is_whole_stretch(ground, water)
      and not is_at_most_across(water, 5)
      and is_deepest(ground, deepest, water)
  }
}

spec fn is_whole_stretch(ground: Ground, water: Set<Cell>) -> Bool {
  is_stretch(ground, water) and every cell in water {
    every next: Cell {
      if are_joined(ground, cell, next) and true_depth(ground, next) >= 150 { water.has(next) }
    }
  }
}

// A gorge of up to 2.8 km never gets two names.
pub proof fn is_found_once(ground: Ground, water: Set<Cell>, one: Place, other: Place) {
  require is_stretch(ground, water) and is_at_most_across(water, 28)
  require is_gorge(ground, one) and water.has(one.anchor)
  require is_gorge(ground, other) and water.has(other.anchor)
  claim one.is_same(other)

  prove is_deepest(ground, one.anchor, water)
  prove is_deepest(ground, other.anchor, water)
}

// The gorge whose deepest point is `anchor`.
pub fn gorge_at(ground: Ground, anchor: Cell) -> Place? {
  claim if result is some(gorge) { gorge.anchor == anchor and is_gorge(ground, gorge) }

  // No gorge is missed.
  claim if is_bottom_of_gorge(ground, anchor) { result is not none }

  depth = depth_at(ground, anchor)
  if depth < min_depth { return none }

  // Most cells have a deeper one beside them, which saves following the water far.
  if not is_deepest_within(ground, anchor, 1) { return none }
  if not is_deepest_within(ground, anchor, search_radius) { return none }

  floor = trace_floor(ground, anchor)
  proof measures_its_length(floor, anchor)
  proof is_long_if_the_whole_is(ground, floor.cells, anchor)
  if floor.bounds.span() < min_length { return none }

  gorge = Place {
    kind: :gorge,
    anchor,
    spot: anchor,
    bounds: floor.bounds.grown(wall_reach),
    size: depth,
  }

  prove is_deepest(ground, anchor, floor.cells)
  gorge
}

pub fn trace_floor(ground: Ground, anchor: Cell) -> Region { follow(ground, anchor, floor_radius) }

// The water between the walls, as far as `radius` from `start`.
fn follow(ground: Ground, start: Cell, radius: Int) -> Region {
  claim if radius >= 0 and true_depth(ground, start) >= 150 {
    is_stretch_around(ground, result.cells, start, radius)
  }

  claim is_tight(result.bounds, result.cells, Area.around(start, 0))
  claim every cell in result.cells { result.bounds.has(cell) }

  near = Area.around(start, radius)
  flood(ground, start, near.span(), Area.around(start, 0), cell => {
    not near.has(cell) or depth_at(ground, cell) < min_depth
  }) else panic("the water is fenced in")
}

// Of two cells that tie, the first in reading order counts as the deeper.
fn is_deepest_within(ground: Ground, anchor: Cell, radius: Int) -> Bool {
  proved require radius >= 0 and true_depth(ground, anchor) >= 150
  claim if result and radius == 27 { is_unrivaled(ground, anchor) }
  claim if is_bottom_of_gorge(ground, anchor) { result }

  (depth, water) = (depth_at(ground, anchor), follow(ground, anchor, radius))
  proof has_every_rival(ground, water.cells, anchor, radius)
  proof is_part_of_the_whole(ground, water.cells, anchor)
  water.cells.all(cell => {
    other = depth_at(ground, cell)
    other < depth or (other == depth and not cell.is_before(anchor))
  })
}

// The height of the lower of two walls that face each other across the water here.
fn depth_at(ground: Ground, cell: Cell) -> Int {
  claim result == true_depth(ground, cell)

  if not ground.is_wet(cell) { return 0 }

  var depth = 0
  for across in axes {
    depth = max(depth, min(wall(ground, cell, across, 1), wall(ground, cell, across, -1)))
  }

  depth
}

fn wall(ground: Ground, cell: Cell, across: Cell, side: Int) -> Int {
  proved require side.abs() == 1
  claim result == max(0, wall_top(ground, cell, side * across.x, side * across.y))

  // A diagonal step is longer, so it takes one fewer.
  steps = if across.x != 0 and across.y != 0 { wall_reach - 1 } else { wall_reach }
  var top = 0
  for distance in 1..=steps {
    top = max(top, ground.height(cell.moved(across, side * distance)))
  }

  top
}
