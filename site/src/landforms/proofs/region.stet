part of region

// If some of a piece has all that's joined to it there, it's the whole piece.
pub proof fn has_whole_piece(ground: Ground, piece: Set<Cell>, start: Cell, portion: [Cell]) {
  require is_one_piece(ground, piece) and piece.has(start) and portion.has(start)
  require every a in piece {
    every b in piece {
      if are_joined(ground, a, b) and portion.has(a) { portion.has(b) }
    }
  }

  claim every cell in piece { portion.has(cell) }

  prove every later in 0..piece.size {
    every index in 0..=later {
      portion.has(piece.key_at(index)) == portion.has(piece.key_at(0))
    }
  } by {
    prove every earlier in 0..later {
      if are_joined(ground, piece.key_at(earlier), piece.key_at(later)) {
        are_joined(ground, piece.key_at(later), piece.key_at(earlier))
          and portion.has(piece.key_at(earlier)) == portion.has(piece.key_at(later))
      }
    }
  }
}

proof fn lies_within(ground: Ground, piece: Set<Cell>, start: Cell, body: Set<Cell>, box: Area) {
  require is_one_piece(ground, piece) and piece.has(start)
  require is_cut_off(ground, body, box) and body.has(start)
  claim every cell in piece { body.has(cell) and box.has(cell) }

  prove every cell in piece { body.keys().has(cell) == body.has(cell) }

  has_whole_piece(ground, piece, start, body.keys())
}

// All that a flood has found so far belongs to the body at `start`.
proof fn has_not_strayed(
  ground: Ground,
  start: Cell,
  beside: Area,
  cells: Set<Cell>,
  bounds: Area,
) {
  require is_one_piece(ground, cells) and cells.has(start) and is_tight(bounds, cells, beside)
  claim every body: Set<Cell> {
    every box: Area {
      if body.has(start) and is_cut_off(ground, body, box) and box.covers(beside) {
        box.covers(bounds)
      }
    }
  } by {
    lies_within(ground, cells, start, body, box)
  }
}

// The rest of these are about one turn of the flood's loop.

proof fn stays_one_piece(ground: Ground, before: Set<Cell>, after: Set<Cell>, from: Cell) {
  require is_one_piece(ground, before) and before.has(from)
  require before.keys().is_prefix_of(after.keys())
  require every cell in after { before.has(cell) or are_joined(ground, from, cell) }
  claim is_one_piece(ground, after)
}

proof fn stays_tight(before: Region, after: Region, beside: Area) {
  require is_tight(before.bounds, before.cells, beside)
    and is_tight(after.bounds, after.cells, before.bounds)
  require every cell in before.cells { after.cells.has(cell) }
  claim is_tight(after.bounds, after.cells, beside)
}

spec fn has_no_outlet_but(
  ground: Ground,
  cells: Set<Cell>,
  waiting: [Cell],
  is_fenced: pure fn(Cell) -> Bool,
) -> Bool {
  opaque

  every done in cells {
    every next: Cell {
      if are_joined(ground, done, next) {
        waiting.has(done) or cells.has(next) or is_on_fence(next, is_fenced)
      }
    }
  }
}

proof fn gains_no_outlet(
  ground: Ground,
  before: Set<Cell>,
  after: Set<Cell>,
  was_waiting: [Cell],
  waiting: [Cell],
  fresh: [Cell],
  is_fenced: pure fn(Cell) -> Bool,
) {
  require has_no_outlet_but(ground, before, was_waiting, is_fenced)
  require was_waiting.size > 0 and waiting == was_waiting[..was_waiting.size - 1] + fresh
  require every cell: Cell { after.has(cell) == (before.has(cell) or fresh.has(cell)) }
  require every next: Cell {
    if are_joined(ground, was_waiting[was_waiting.size - 1], next) {
      after.has(next) or is_on_fence(next, is_fenced)
    }
  }

  claim has_no_outlet_but(ground, after, waiting, is_fenced)
}
