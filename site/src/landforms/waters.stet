// The tests for lakes and islands, and for the ways that they lie inside one another.
import ../land/grid { Area, Cell }
import ../land/ground { Ground }
import ./place { Kind, Place }
import ./region { Region, flood, is_body, is_mainland }

// Anything wider is open water or mainland. In endless country the search for a far shore has to
// stop somewhere, and this much fits on a phone's screen.
pub const max_span = 28
pub const min_lake_area = 12
pub const min_island_area = 3

// The place's size is this body's area, its bounds hold all of it, and its mark is on it. Its
// anchor is the body's first cell, so no other place has the same body.
spec fn describes(ground: Ground, place: Place, body: Set<Cell>) -> Bool {
  is_body(ground, body, place.bounds)
    and place.size == body.size
    and body.has(place.spot)
    and body.has(place.anchor)
    and every cell in body { (place.anchor.y, place.anchor.x) <= (cell.y, cell.x) }
}

// The lake, island or nested pond whose first cell, in reading order, is `anchor`.
pub fn body_at(ground: Ground, anchor: Cell) -> Place? {
  // He never calls land a lake, or water an island.
  claim if result is some(place) {
    if ground.level(anchor) <= 0 {
      place.kind is :lake | :nested_pond
    } else {
      place.kind is :island | :lake_island
    }
  }

  claim if result is some(place) {
    place.anchor == anchor and any body: Set<Cell> { describes(ground, place, body) }
  }

  is_wet = ground.is_wet(anchor)
  if ground.is_wet(anchor.to_north()) == is_wet { return none }
  if ground.is_wet(Cell { ..anchor, x: anchor.x - 1 }) == is_wet { return none }

  body = try trace_body(ground, anchor)
  if body.first() != anchor { return none }
  (kind, outermost) = try if is_wet {
    classify_water(ground, body)
  } else {
    classify_land(ground, body)
  }

  Place { kind, anchor, spot: body.heart(), bounds: outermost.grown(1), size: body.cells.size }
}

pub fn trace_body(ground: Ground, start: Cell) -> Region? {
  flood(ground, start, max_span, Area.around(start, 0), _ => false)
}

pub fn is_on_mainland(ground: Ground, cell: Cell) -> Bool {
  claim if result { is_mainland(ground, cell) }

  not ground.is_wet(cell) and trace_body(ground, cell) is none
}

// The water round an island, or the land round a lake, unless that's too wide to have an end.
fn surrounding(ground: Ground, body: Region) -> Region? {
  flood(ground, body.first().to_north(), max_span, body.bounds, _ => false)
}

// These two also return the bounds of the outermost body that the answer depends on.
fn classify_water(ground: Ground, water: Region) -> (Kind, Area)? {
  if surrounding(ground, water) is some(island) and surrounding(ground, island) is some(lake) {
    return (:nested_pond, lake.bounds)
  }

  if water.cells.size < min_lake_area { return none }
  (:lake, water.bounds)
}

fn classify_land(ground: Ground, land: Region) -> (Kind, Area)? {
  if land.cells.size < min_island_area { return none }
  lake = surrounding(ground, land) else return (:island, land.bounds)
  if lake.cells.size < min_lake_area { return none }
  (:lake_island, lake.bounds)
}
