part of enclosure

// Come down to a cell from the far north, and count 1 for each step from the ring onto the inner
// body, and -1 for each step back. The shore between them has no loose ends, so any other way there
// gives the same count. That's 1 all over the inner body and 0 beyond the ring's bounds, and it
// changes only at the ring.
spec data Shore { ring: Set<Cell>, inner: Set<Cell>, bounds: Area }

// Unlike a Cell, this can be beyond the range of an Int.
spec data Point { x: Int, y: Int }

spec fn is_on_grid(x: Int, y: Int) -> Bool {
  Int.min_value() <= x <= Int.max_value() and Int.min_value() <= y <= Int.max_value()
}

// 1 on the inner body, -1 on the ring, and 0 elsewhere.
spec fn side(shore: Shore, x: Int, y: Int) -> Int {
  opaque

  claim -1 <= result <= 1

  if not is_on_grid(x, y) { return 0 }
  if shore.ring.has(Cell { x, y }) { -1 } else if shore.inner.has(Cell { x, y }) { 1 } else { 0 }
}

spec fn crossing(from: Int, to: Int) -> Int {
  if from == -to { to } else { 0 }
}

spec fn count(shore: Shore, x: Int, y: Int) -> Int {
  decreases y - shore.bounds.top + 1

  if y < shore.bounds.top { return 0 }
  count(shore, x, y - 1) + crossing(side(shore, x, y - 1), side(shore, x, y))
}

// In the block of four cells that ends at (x, y), both ways to that corner count the same.
spec fn agrees_at(shore: Shore, x: Int, y: Int) -> Bool {
  (start, end) = (side(shore, x - 1, y - 1), side(shore, x, y))
  (above, beside) = (side(shore, x, y - 1), side(shore, x - 1, y))
  crossing(start, above) + crossing(above, end) == crossing(start, beside) + crossing(beside, end)
}

spec fn is_unbroken(shore: Shore) -> Bool {
  opaque

  every corner: Point { agrees_at(shore, corner.x, corner.y) }
}

spec fn has_ring_in_bounds(shore: Shore) -> Bool {
  every cell in shore.ring { shore.bounds.has(cell) and not shore.inner.has(cell) }
}

spec fn divides(ground: Ground, shore: Shore, inner_bounds: Area, is_inner_wet: Bool) -> Bool {
  is_cut_off(ground, shore.ring, shore.bounds)
    and is_cut_off(ground, shore.inner, inner_bounds)
    and inner_bounds.has_room_round_it()
    and (every cell in shore.inner { (ground.level(cell) <= 0) == is_inner_wet })
    and every cell in shore.ring { (ground.level(cell) <= 0) != is_inner_wet }
}

proof fn has_no_loose_ends(ground: Ground, shore: Shore, inner_bounds: Area, is_inner_wet: Bool) {
  require divides(ground, shore, inner_bounds, is_inner_wet)
  claim is_unbroken(shore) and has_ring_in_bounds(shore)

  prove every corner: Point { agrees_at(shore, corner.x, corner.y) } by {
    has_no_end_at(ground, shore, inner_bounds, is_inner_wet, corner)
  }
}

// This is where it matters that water joins at corners and land doesn't.
proof fn has_no_end_at(
  ground: Ground,
  shore: Shore,
  inner_bounds: Area,
  is_inner_wet: Bool,
  corner: Point,
) {
  require divides(ground, shore, inner_bounds, is_inner_wet)
  claim agrees_at(shore, corner.x, corner.y)

  if is_on_grid(corner.x - 1, corner.y - 1) and is_on_grid(corner.x, corner.y) {
    (start, end) = (Cell { x: corner.x - 1, y: corner.y - 1 }, Cell { x: corner.x, y: corner.y })
    (above, beside) = (Cell { x: end.x, y: start.y }, Cell { x: start.x, y: end.y })
    joins_like_to_like(ground, shore, inner_bounds, is_inner_wet, start, above)
    joins_like_to_like(ground, shore, inner_bounds, is_inner_wet, above, end)
    joins_like_to_like(ground, shore, inner_bounds, is_inner_wet, end, beside)
    joins_like_to_like(ground, shore, inner_bounds, is_inner_wet, beside, start)
    joins_like_to_like(ground, shore, inner_bounds, is_inner_wet, start, end)     // One diagonal.
    joins_like_to_like(ground, shore, inner_bounds, is_inner_wet, above, beside)  // The other.
  }
}

proof fn joins_like_to_like(
  ground: Ground,
  shore: Shore,
  inner_bounds: Area,
  is_inner_wet: Bool,
  a: Cell,
  b: Cell,
) {
  require divides(ground, shore, inner_bounds, is_inner_wet)
  claim if are_joined(ground, a, b) { side(shore, a.x, a.y) == side(shore, b.x, b.y) }
  claim side(shore, a.x, a.y) != if (ground.level(a) <= 0) == is_inner_wet { -1 } else { 1 }

  prove are_joined(ground, a, b) == are_joined(ground, b, a)
}

proof fn counts_sideways(shore: Shore, x: Int, y: Int) {
  require is_unbroken(shore) and has_ring_in_bounds(shore)
  claim count(shore, x, y)
    == count(shore, x - 1, y) + crossing(side(shore, x - 1, y), side(shore, x, y))
  decreases y - shore.bounds.top + 1

  if y >= shore.bounds.top { counts_sideways(shore, x, y - 1) }
}

proof fn counts_nothing(shore: Shore, x: Int, y: Int) {
  require x < shore.bounds.left
    or x > shore.bounds.right
    or every cell in shore.inner { cell.y > y }
  require has_ring_in_bounds(shore)
  claim count(shore, x, y) == 0
  decreases y - shore.bounds.top + 1

  if y >= shore.bounds.top { counts_nothing(shore, x, y - 1) }
}

proof fn counts_nothing_to_the_south(shore: Shore, x: Int, y: Int) {
  require is_unbroken(shore) and has_ring_in_bounds(shore) and y > shore.bounds.bottom
  claim count(shore, x, y) == 0
  decreases x - shore.bounds.left + 1

  if x < shore.bounds.left {} else {
    counts_nothing_to_the_south(shore, x - 1, y)
    counts_sideways(shore, x, y)
  }
}

proof fn none_is_inside_beyond_bounds(shore: Shore) {
  require is_unbroken(shore) and has_ring_in_bounds(shore)
  claim every cell: Cell {
    if not shore.bounds.has(cell) { count(shore, cell.x, cell.y) == 0 }
  } by {
    if cell.y > shore.bounds.bottom {
      counts_nothing_to_the_south(shore, cell.x, cell.y)
    } else if cell.y >= shore.bounds.top {
      counts_nothing(shore, cell.x, cell.y)
    }
  }
}

proof fn first_is_inside(shore: Shore, first: Cell) {
  require has_ring_in_bounds(shore) and shore.inner.has(first)
  require every cell in shore.inner { cell.y >= first.y }
  require any cell in shore.ring { cell.x == first.x and cell.y == first.y - 1 }
  claim count(shore, first.x, first.y) == 1

  counts_nothing(shore, first.x, first.y - 1)
  prove side(shore, first.x, first.y - 1) == -1 and side(shore, first.x, first.y) == 1
}

proof fn changes_only_at_the_ring(shore: Shore, a: Cell, b: Cell) {
  require is_unbroken(shore) and has_ring_in_bounds(shore)
  require not shore.ring.has(a) and not shore.ring.has(b)
  require (a.x - b.x).abs() <= 1 and (a.y - b.y).abs() <= 1
  require a.x == b.x or a.y == b.y or (shore.inner.has(a) and shore.inner.has(b))
  claim count(shore, a.x, a.y) == count(shore, b.x, b.y)

  counts_sideways(shore, max(a.x, b.x), a.y)
}

proof fn all_is_inside(ground: Ground, shore: Shore, first: Cell) {
  require is_unbroken(shore) and has_ring_in_bounds(shore) and is_one_piece(ground, shore.inner)
  require shore.inner.has(first) and count(shore, first.x, first.y) == 1
  claim every cell in shore.inner { count(shore, cell.x, cell.y) == 1 }

  inside = shore.inner.keys().filter(cell => count(shore, cell.x, cell.y) == 1)
  prove every a in shore.inner {
    every b in shore.inner {
      if are_joined(ground, a, b) { count(shore, a.x, a.y) == count(shore, b.x, b.y) }
    }
  } by {
    changes_only_at_the_ring(shore, a, b)
  }

  has_whole_piece(ground, shore.inner, first, inside)
}

proof fn keeps_walks_inside(shore: Shore) {
  require is_unbroken(shore) and has_ring_in_bounds(shore)
  require every cell in shore.inner { count(shore, cell.x, cell.y) == 1 }
  require every cell: Cell {
    if not shore.bounds.has(cell) { count(shore, cell.x, cell.y) == 0 }
  }

  claim surrounds(shore.ring, shore.inner, shore.bounds)

  prove every steps: List<Cell> {
    if steps.size > 0
        and shore.inner.has(steps[0])
        and is_walk(steps)
        and every step in steps { not shore.ring.has(step) } {
      shore.bounds.has(steps[steps.size - 1])
    }
  } by {
    keeps_its_count(shore, steps, steps.size - 1)
  }
}

proof fn keeps_its_count(shore: Shore, steps: [Cell], at: Int) {
  require is_unbroken(shore) and has_ring_in_bounds(shore) and 0 <= at < steps.size
  require is_walk(steps) and every step in steps { not shore.ring.has(step) }
  claim count(shore, steps[at].x, steps[at].y) == count(shore, steps[0].x, steps[0].y)

  if at > 0 {
    keeps_its_count(shore, steps, at - 1)
    changes_only_at_the_ring(shore, steps[at], steps[at - 1])
  }
}
