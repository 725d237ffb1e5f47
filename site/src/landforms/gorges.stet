// The test for a gorge, which is a stretch of water with high walls close by on both sides.
import ../land/grid { Area, Cell, axes }
import ../land/ground { Ground }
import ./place { Place }
import ./region { Region, flood }

pub const wall_reach = 4
pub const min_depth = 150
pub const min_length = 6

// How far a gorge is followed from its deepest point. A river that's walled in for much longer than
// this can have several gorges, but they never overlap.
const radius = 8

// The gorge whose deepest point is `anchor`.
pub fn gorge_at(ground: Ground, anchor: Cell) -> Place? {
  depth = depth_at(ground, anchor)
  if depth < min_depth { return none }

  is_deepest = Area.around(anchor, 2 * radius).all(cell => {
    other = depth_at(ground, cell)
    other < depth or (other == depth and not cell.is_before(anchor))
  })

  if not is_deepest { return none }

  floor = trace_floor(ground, anchor)
  if floor.bounds.span() < min_length { return none }
  Place { kind: :gorge, anchor, spot: anchor, bounds: floor.bounds.grown(wall_reach), size: depth }
}

// The water between the walls.
pub fn trace_floor(ground: Ground, anchor: Cell) -> Region {
  near = Area.around(anchor, radius)
  fence = near.grown(1)
    .cells()
    .filter(
      cell => ground.is_wet(cell) and (not near.has(cell) or depth_at(ground, cell) < min_depth)
    )
  flood(ground, anchor, near.span(), Area.around(anchor, 0), fence: fence)
    else panic("the floor is fenced in")
}

// The height of the lower of two walls that face each other across the water here.
fn depth_at(ground: Ground, cell: Cell) -> Int {
  if not ground.is_wet(cell) { return 0 }

  var depth = 0
  for across in axes {
    depth = max(depth, min(wall(ground, cell, across, 1), wall(ground, cell, across, -1)))
  }

  depth
}

fn wall(ground: Ground, cell: Cell, across: Cell, side: Int) -> Int {
  // A diagonal step is longer, so it takes one fewer.
  steps = if across.x != 0 and across.y != 0 { wall_reach - 1 } else { wall_reach }
  var top = 0
  for distance in 1..=steps {
    top = max(top, ground.height(cell.moved(across, side * distance)))
  }

  top
}
