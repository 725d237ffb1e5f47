// The tests for lakes and islands, and for the ways that they lie inside one another.
import ../land/grid { Area, Cell }
import ../land/ground { Ground }
import ./enclosure { goes_all_round, surrounds }
import ./place { Kind, Place }
import ./region {
  Region, are_joined, flood, is_body, is_cut_off, is_land, is_mainland, is_open_water, is_water,
}

part proofs/waters

// Anything wider is open water or mainland. In endless country the search for a far shore has to
// stop somewhere, and this much fits on a phone's screen.
pub const max_span = 28
pub const min_lake_area = 12
pub const min_island_area = 3

// What each kind says of a body. All that it speaks of lies within `bounds`.
spec fn is_of_kind(ground: Ground, body: Set<Cell>, kind: Kind, bounds: Area) -> Bool {
  match kind {
    :lake => is_water(ground, body) and body.size >= 12
    :island => is_land(ground, body) and body.size >= 3 and touches_open_water(ground, body)
    :lake_island => is_land(ground, body) and body.size >= 3 and any lake: Set<Cell> {
      is_water(ground, lake) and lake.size >= 12 and is_round(ground, lake, body, bounds)
    }
    :nested_pond => is_water(ground, body) and any island: Set<Cell> {
      is_land(ground, island) and is_round(ground, island, body, bounds) and any lake: Set<Cell> {
        is_water(ground, lake) and is_round(ground, lake, island, bounds)
      }
    }
    :peak | :peninsula | :pass | :gorge | :crater => false
  }
}

spec fn is_round(ground: Ground, ring: Set<Cell>, inner: Set<Cell>, bounds: Area) -> Bool {
  opaque

  is_body(ground, ring, bounds) and surrounds(ring, inner, bounds)
}

spec fn touches_open_water(ground: Ground, island: Set<Cell>) -> Bool {
  opaque

  any shore in island {
    any sea: Cell {
      sea.x == shore.x and sea.y == shore.y - 1 and is_open_water(ground, sea)
    }
  }
}

// The place's size is this body's area, its bounds hold all of it, and its mark is on it. Its
// anchor is the body's first cell, so no other place has the same body.
spec fn describes(ground: Ground, place: Place, body: Set<Cell>) -> Bool {
  is_body(ground, body, place.bounds)
    and place.size == body.size
    and (any within: Area {
      place.bounds.covers(within) and is_of_kind(ground, body, place.kind, within)
    })
    and body.has(place.spot)
    and body.has(place.anchor)
    and every cell in body { (place.anchor.y, place.anchor.x) <= (cell.y, cell.x) }
}

pub spec fn is_lake_or_island(ground: Ground, place: Place) -> Bool {
  opaque

  any body: Set<Cell> { describes(ground, place, body) }
}

// The lake, island or nested pond whose first cell, in reading order, is `anchor`.
pub fn body_at(ground: Ground, anchor: Cell) -> Place? {
  claim if result is some(place) { place.anchor == anchor and is_lake_or_island(ground, place) }

  is_wet = ground.is_wet(anchor)
  if ground.is_wet(anchor.to_north()) == is_wet { return none }
  if ground.is_wet(Cell { ..anchor, x: anchor.x - 1 }) == is_wet { return none }

  body = try trace_body(ground, anchor)
  if body.first() != anchor { return none }
  (kind, outermost) = try if is_wet {
    classify_water(ground, body)
  } else {
    classify_land(ground, body)
  }

  Place { kind, anchor, spot: body.heart(), bounds: outermost.grown(1), size: body.cells.size }
}

pub fn trace_body(ground: Ground, start: Cell) -> Region? {
  claim if result is some(body) {
    body.cells.has(start) and is_body(ground, body.cells, body.bounds) and has_no_margin(body)
  }

  flood(ground, start, max_span, Area.around(start, 0), _ => false)
}

pub fn is_on_mainland(ground: Ground, cell: Cell) -> Bool {
  claim if result { is_mainland(ground, cell) }

  not ground.is_wet(cell) and trace_body(ground, cell) is none
}

// The water round an island, or the land round a lake, unless that's too wide to have an end.
fn surrounding(ground: Ground, body: Region) -> Region? {
  proved require is_body(ground, body.cells, body.bounds)
  claim if result is some(ring) {
    is_body(ground, ring.cells, ring.bounds)
      and ring.bounds.covers(body.bounds)
      and if is_water(ground, body.cells) {
        is_land(ground, ring.cells)
      } else {
        is_water(ground, ring.cells)
      }
  }

  claim if result is some(ring) and body.bounds.has_room_round_it() {
    is_round(ground, ring.cells, body.cells, ring.bounds)
  }

  claim if result is none
      and is_land(ground, body.cells)
      and has_no_margin(body)
      and body.bounds.has_room_round_it() {
    touches_open_water(ground, body.cells)
  }

  first = body.first()
  outside = first.to_north()
  proof crosses_the_shore(ground, body, first, outside)
  ring = flood(ground, outside, max_span, body.bounds, _ => false) else {
    proof has_no_lake_round_it(ground, body, first, outside)
    return none
  }

  proof has_ring_round_it(ground, body, first, outside, ring)
  ring
}

// These two also return the bounds of the outermost body that the answer depends on.
fn classify_water(ground: Ground, water: Region) -> (Kind, Area)? {
  proved require is_body(ground, water.cells, water.bounds) and is_water(ground, water.cells)
  claim if result is some((kind, bounds)) {
    bounds.covers(water.bounds)
      and if bounds.has_room_round_it() { is_of_kind(ground, water.cells, kind, bounds) }
  }

  if surrounding(ground, water) is some(island) and surrounding(ground, island) is some(lake) {
    return (:nested_pond, lake.bounds)
  }

  if water.cells.size < min_lake_area { return none }
  (:lake, water.bounds)
}

fn classify_land(ground: Ground, land: Region) -> (Kind, Area)? {
  proved require is_body(ground, land.cells, land.bounds) and is_land(ground, land.cells)
  proved require has_no_margin(land)
  claim if result is some((kind, bounds)) {
    bounds.covers(land.bounds)
      and if bounds.has_room_round_it() { is_of_kind(ground, land.cells, kind, bounds) }
  }

  if land.cells.size < min_island_area { return none }
  lake = surrounding(ground, land) else return (:island, land.bounds)
  if lake.cells.size < min_lake_area { return none }
  (:lake_island, lake.bounds)
}
