// What it is for one body to go all round another, as a lake does round its island.
import ../land/grid { Area, Cell }
import ../land/ground { Ground }
import ./region {
  are_joined, has_whole_piece, is_body, is_cut_off, is_land, is_one_piece, is_water,
}

part proofs/enclosure

// Each step goes one cell north, south, east or west.
spec fn is_walk(steps: [Cell]) -> Bool {
  every at in 1..steps.size {
    (steps[at].x - steps[at - 1].x).abs() + (steps[at].y - steps[at - 1].y).abs() == 1
  }
}

// Nobody who sets out from `inner` can get beyond `bounds` without stepping on `ring`.
pub spec fn surrounds(ring: Set<Cell>, inner: Set<Cell>, bounds: Area) -> Bool {
  opaque

  every steps: List<Cell> {
    if steps.size > 0
        and inner.has(steps[0])
        and is_walk(steps)
        and not bounds.has(steps[steps.size - 1]) {
      any step in steps { ring.has(step) }
    }
  }
}

// The survey looks at just one cell beside a body to see what's round it, which is due north of its
// first. This is why that's enough.
pub proof fn goes_all_round(
  ground: Ground,
  ring: Set<Cell>,
  bounds: Area,
  inner: Set<Cell>,
  inner_bounds: Area,
  first: Cell,
) {
  require is_body(ground, inner, inner_bounds) and inner_bounds.has_room_round_it()
  require is_cut_off(ground, ring, bounds)
  require if is_water(ground, inner) { is_land(ground, ring) } else { is_water(ground, ring) }
  require inner.has(first) and every cell in inner { cell.y >= first.y }
  require any cell in ring { cell.x == first.x and cell.y == first.y - 1 }
  claim surrounds(ring, inner, bounds) and every cell in inner { bounds.has(cell) }

  shore = Shore { ring, inner, bounds }
  has_no_loose_ends(ground, shore, inner_bounds, ground.level(first) <= 0)
  first_is_inside(shore, first)  // The way down to it crosses the shore just once.
  all_is_inside(ground, shore, first)
  none_is_inside_beyond_bounds(shore)
  keeps_walks_inside(shore)
}
