// The test for a gorge, which is a stretch of water with high walls close by on both sides.
import ../land/grid { Area, Cell, axes }
import ../land/ground { Ground }
import ./place { Place }
import ./region { Region, flood }
import ./waters

pub const wall_reach = 4
pub const min_depth = 150
pub const min_length = 6

// In endless country the search for deeper water has to stop somewhere. So a river that's walled in
// for longer than the widest lake can have several gorges, but they never overlap.
const search_radius = waters.max_span - 1

// How much of a gorge is drawn, and has to be in view, on each side of its deepest point.
const floor_radius = 8

// The gorge whose deepest point is `anchor`.
pub fn gorge_at(ground: Ground, anchor: Cell) -> Place? {
  depth = depth_at(ground, anchor)
  if depth < min_depth { return none }

  // Most cells have a deeper one beside them, which saves following the water far.
  if not is_deepest_within(ground, anchor, 1) { return none }
  if not is_deepest_within(ground, anchor, search_radius) { return none }

  floor = trace_floor(ground, anchor)
  if floor.bounds.span() < min_length { return none }
  Place { kind: :gorge, anchor, spot: anchor, bounds: floor.bounds.grown(wall_reach), size: depth }
}

pub fn trace_floor(ground: Ground, anchor: Cell) -> Region { follow(ground, anchor, floor_radius) }

// The water between the walls, as far as `radius` from `start`.
fn follow(ground: Ground, start: Cell, radius: Int) -> Region {
  near = Area.around(start, radius)
  flood(ground, start, near.span(), Area.around(start, 0), cell => {
    not near.has(cell) or depth_at(ground, cell) < min_depth
  }) else panic("the water is fenced in")
}

// Of two cells that tie, the first in reading order counts as the deeper.
fn is_deepest_within(ground: Ground, anchor: Cell, radius: Int) -> Bool {
  depth = depth_at(ground, anchor)
  follow(ground, anchor, radius).cells.all(cell => {
    other = depth_at(ground, cell)
    other < depth or (other == depth and not cell.is_before(anchor))
  })
}

// The height of the lower of two walls that face each other across the water here.
fn depth_at(ground: Ground, cell: Cell) -> Int {
  if not ground.is_wet(cell) { return 0 }

  var depth = 0
  for across in axes {
    depth = max(depth, min(wall(ground, cell, across, 1), wall(ground, cell, across, -1)))
  }

  depth
}

fn wall(ground: Ground, cell: Cell, across: Cell, side: Int) -> Int {
  // A diagonal step is longer, so it takes one fewer.
  steps = if across.x != 0 and across.y != 0 { wall_reach - 1 } else { wall_reach }
  var top = 0
  for distance in 1..=steps {
    top = max(top, ground.height(cell.moved(across, side * distance)))
  }

  top
}
