part of waters

spec fn has_no_margin(body: Region) -> Bool {
  opaque

  every box: Area {
    if every cell in body.cells { box.has(cell) } { box.covers(body.bounds) }
  }
}

// `outside` is due north of `first`, which is in the body's top row.
spec fn is_above(ground: Ground, body: Region, first: Cell, outside: Cell) -> Bool {
  is_body(ground, body.cells, body.bounds)
    and body.cells.has(first)
    and outside.x == first.x
    and outside.y == first.y - 1
    and every cell in body.cells { cell.y >= first.y }
}

proof fn crosses_the_shore(ground: Ground, body: Region, first: Cell, outside: Cell) {
  require is_above(ground, body, first, outside)
  claim is_water(ground, body.cells) == (ground.level(outside) > 0)
}

proof fn has_ring_round_it(ground: Ground, body: Region, first: Cell, outside: Cell, ring: Region) {
  require is_above(ground, body, first, outside)
  require is_body(ground, ring.cells, ring.bounds) and ring.cells.has(outside)
  claim if body.bounds.has_room_round_it() {
    is_round(ground, ring.cells, body.cells, ring.bounds)
  } by {
    crosses_the_shore(ground, body, first, outside)
    goes_all_round(ground, ring.cells, ring.bounds, body.cells, body.bounds, first)
  }
}

// A lake that touched the island would go all round it, and so the flood would have fitted.
proof fn has_no_lake_round_it(ground: Ground, body: Region, first: Cell, outside: Cell) {
  require is_above(ground, body, first, outside)
  require every lake: Set<Cell> {
    every box: Area {
      if lake.has(outside) and is_cut_off(ground, lake, box) and box.covers(body.bounds) {
        not box.fits_in_square(28)
      }
    }
  }

  claim if is_land(ground, body.cells) and has_no_margin(body) and body.bounds.has_room_round_it() {
    touches_open_water(ground, body.cells)
  } by {
    crosses_the_shore(ground, body, first, outside)
    prove every lake: Set<Cell> {
      every box: Area {
        if lake.has(outside) and is_water(ground, lake) and is_cut_off(ground, lake, box) {
          box.covers(body.bounds)
        }
      }
    } by {
      goes_all_round(ground, lake, box, body.cells, body.bounds, first)
    }
  }
}
