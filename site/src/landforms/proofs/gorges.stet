part of gorges

proof fn has_every_rival(ground: Ground, found: Set<Cell>, anchor: Cell, radius: Int) {
  require is_stretch_around(ground, found, anchor, radius)
  claim if radius == 27 and is_deepest(ground, anchor, found) { is_unrivaled(ground, anchor) }

  prove every water: Set<Cell> {
    if water.has(anchor)
        and is_stretch(ground, water)
        and every cell in water { is_within(cell, anchor, radius) } {
      every cell in water { found.has(cell) }
    }
  } by {
    takes_in(ground, found, water, anchor)
  }
}

proof fn takes_in(ground: Ground, whole: Set<Cell>, piece: Set<Cell>, shared: Cell) {
  require is_one_piece(ground, piece) and piece.has(shared) and whole.has(shared)
  require every a in piece {
    every b in piece {
      if are_joined(ground, a, b) and whole.has(a) { whole.has(b) }
    }
  }

  claim every cell in piece { whole.has(cell) }

  prove every cell in piece { whole.keys().has(cell) == whole.has(cell) }

  has_whole_piece(ground, piece, shared, whole.keys())
}

proof fn is_part_of_the_whole(ground: Ground, found: Set<Cell>, anchor: Cell) {
  require is_stretch(ground, found) and found.has(anchor)
  claim if is_bottom_of_gorge(ground, anchor) { is_deepest(ground, anchor, found) }

  prove every water: Set<Cell> {
    if is_whole_stretch(ground, water) and is_deepest(ground, anchor, water) {
      is_deepest(ground, anchor, found)
    }
  } by {
    takes_in(ground, water, found, anchor)
  }
}

// A short floor can't have been cut short, so it's all that there is.
proof fn is_long_if_the_whole_is(ground: Ground, floor: Set<Cell>, anchor: Cell) {
  require is_stretch_around(ground, floor, anchor, 8)
  claim if is_bottom_of_gorge(ground, anchor) { not is_at_most_across(floor, 5) }

  prove every water: Set<Cell> {
    if is_stretch(ground, water) and water.has(anchor) and is_at_most_across(floor, 5) {
      is_at_most_across(water, 5)
    }
  } by {
    prove every a in floor {
      every b in water {
        if are_joined(ground, a, b) { is_within(b, anchor, 8) }
      }
    }

    takes_in(ground, floor, water, anchor)
  }
}

proof fn measures_its_length(floor: Region, anchor: Cell) {
  require floor.cells.has(anchor) and is_tight(floor.bounds, floor.cells, Area.around(anchor, 0))
  require every cell in floor.cells { floor.bounds.has(cell) }
  claim floor.bounds.fits_in_square(5) == is_at_most_across(floor.cells, 5)
}
