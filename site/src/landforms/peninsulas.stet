// The test for a peninsula, which is land that one short, straight cut would sever from the
// mainland.
import ../land/grid { Area, Cell }
import ../land/ground { Ground }
import ./place { Place }
import ./region { Region, are_joined, flood, is_land, is_mainland, is_one_piece }
import ./waters { is_on_mainland }

pub const max_neck = 6
pub const min_area = 14

// A peninsula and its neck fit in a square of this size.
pub const max_span = 15

const east = Cell { x: 1, y: 0 }
const south = Cell { x: 0, y: 1 }

// The neck runs from shore to shore, and the head is on the side that it's `facing`. Usually the
// first land on that side is the head, and on the other it's the mainland. If not, it has a spur.
type Cut { neck: List<Cell>, facing: Cell, head: Region, has_spur: Bool }

// A straight line of up to six dry cells, with water at both ends.
spec fn is_neck(ground: Ground, neck: [Cell], across: Int, down: Int) -> Bool {
  opaque

  1 <= neck.size <= 6
    and ground.level_at(neck[0].x - across, neck[0].y - down) <= 0
    and ground.level_at(neck[0].x + neck.size * across, neck[0].y + neck.size * down) <= 0
    and every index, cell in neck {
      cell.x == neck[0].x + index * across
        and cell.y == neck[0].y + index * down
        and ground.level(cell) > 0
    }
}

// One piece of land with no way off it but the neck. It's in `bounds`, which is 1.5 km at most.
spec fn is_head(ground: Ground, head: Set<Cell>, neck: [Cell], bounds: Area) -> Bool {
  opaque

  is_land(ground, head)
    and is_one_piece(ground, head)
    and bounds.fits_in_square(15)
    and every cell in head {
      bounds.has(cell) and not neck.has(cell) and every next: Cell {
        if are_joined(ground, cell, next) { head.has(next) or neck.has(next) }
      }
    }
}

spec fn is_crosswise(ground: Ground, neck: [Cell], facing: Cell) -> Bool {
  (facing.x == 0 and facing.y.abs() == 1 and is_neck(ground, neck, 1, 0))
    or (facing.y == 0 and facing.x.abs() == 1 and is_neck(ground, neck, 0, 1))
}

spec fn is_landing(ground: Ground, cell: Cell, neck: [Cell], facing: Cell) -> Bool {
  ground.level(cell) > 0
    and any from in neck { cell.x == from.x + facing.x and cell.y == from.y + facing.y }
}

spec fn severs(ground: Ground, cut: Cut) -> Bool {
  opaque

  (neck, head) = (cut.neck, cut.head.cells)
  is_crosswise(ground, neck, cut.facing)
    and is_head(ground, head, neck, cut.head.bounds)
    and head.size >= max(14, 2 * neck.size * neck.size)
    and (every cell in neck { cut.head.bounds.has(cell) })
    and any cell in head { is_landing(ground, cell, neck, cut.facing) }
}

spec fn describes(place: Place, cut: Cut) -> Bool {
  cut.neck.first() == place.anchor
    and place.facing == cut.facing
    and place.size == cut.head.cells.size
    and cut.head.cells.has(place.spot)
    and place.bounds.covers(cut.head.bounds)
}

pub spec fn is_peninsula(ground: Ground, place: Place) -> Bool {
  opaque

  place.kind == :peninsula
    and is_mainland(ground, place.anchor)
    and any cut: Cut { severs(ground, cut) and describes(place, cut) }
}

// The peninsulas whose necks begin in `area`. Each can usually be cut in many places, and only the
// cut that severs the most land counts.
pub fn peninsulas_in(ground: Ground, area: Area) -> List<Place> {
  claim every place in result { area.has(place.anchor) and is_peninsula(ground, place) }

  cuts = area.grown(max_span).cells().flat_map(cell => cuts_from(ground, cell))
  cuts
    .filter(cut => area.has(cut.neck[0]) and not cuts.any(rival => rival.beats(cut)))
    .map(cut => cut.place())
    .filter(place => is_on_mainland(ground, place.anchor))
}

// The land beyond a peninsula's neck. It may be on an island, if the place is from an older book.
pub fn trace_head(ground: Ground, peninsula: Place) -> Region? {
  along = if peninsula.facing.x == 0 { east } else { south }
  beyond(ground, try neck_from(ground, peninsula.anchor, along), peninsula.spot)
}

fn cuts_from(ground: Ground, start: Cell) -> List<Cut> {
  claim every cut in result { severs(ground, cut) }

  var cuts = List<Cut>()
  for along in [east, south] {
    neck = neck_from(ground, start, along) else continue
    if best_cut(ground, neck, along.turned()) is some(cut) { cuts.push(cut) }
  }

  cuts
}

fn best_cut(ground: Ground, neck: [Cell], ahead: Cell) -> Cut? {
  proved require is_crosswise(ground, neck, ahead)
  claim if result is some(cut) { severs(ground, cut) }

  behind = ahead.turned().turned()
  (front, back) = (landings(ground, neck, ahead), landings(ground, neck, behind))
  if front.is_empty() or back.is_empty() { return none }

  cuts = cuts_facing(ground, neck, ahead, front, back[0])
    + cuts_facing(ground, neck, behind, back, front[0])
  cuts.min_by(cut => cut.rank())
}

// `opposite` is the first land on the other side of the neck.
fn cuts_facing(
  ground: Ground,
  neck: [Cell],
  facing: Cell,
  starts: [Cell],
  opposite: Cell,
) -> List<Cut> {
  proved require is_crosswise(ground, neck, facing)
  proved require every start in starts { is_landing(ground, start, neck, facing) }
  claim every cut in result { severs(ground, cut) }

  var cuts = List<Cut>()
  for index, start in starts {
    head = beyond(ground, neck, start) else continue

    // A head that's small beside its neck is only a bulge in the shore.
    if head.cells.size < max(min_area, 2 * neck.size * neck.size) { continue }

    has_spur = index > 0 or beyond(ground, neck, opposite) is not none
    cuts.push(Cut { neck, facing, head, has_spur })
  }

  cuts
}

// The land in a line from `start`, if it's short and has water at both ends.
fn neck_from(ground: Ground, start: Cell, along: Cell) -> List<Cell>? {
  proved require along == east or along == south
  claim if result is some(neck) { is_neck(ground, neck, along.x, along.y) }

  if ground.is_wet(start) or not ground.is_wet(start.moved(along, -1)) { return none }

  for length in 1..=max_neck {
    if ground.is_wet(start.moved(along, length)) {
      return List.filled_by(length, index => start.moved(along, index))
    }
  }

  none
}

// The first cell of each stretch of land on one side of the neck.
fn landings(ground: Ground, neck: [Cell], facing: Cell) -> List<Cell> {
  claim every cell in result { is_landing(ground, cell, neck, facing) }

  var found = List<Cell>(), was_wet = true
  for cell in neck {
    beside = cell.moved(facing)
    if was_wet and not ground.is_wet(beside) { found.push(beside) }
    was_wet = ground.is_wet(beside)
  }

  found
}

// The land that the neck cuts off with `start`, unless it's too wide to be a peninsula.
fn beyond(ground: Ground, neck: [Cell], start: Cell) -> Region? {
  proved require is_neck(ground, neck, 1, 0) or is_neck(ground, neck, 0, 1)
  claim if result is some(head) and ground.level(start) > 0 and not neck.has(start) {
    head.cells.has(start)
      and is_head(ground, head.cells, neck, head.bounds)
      and every cell in neck { head.bounds.has(cell) }
  }

  neck_bounds = Area.around(neck[0], 0).including(neck[neck.size - 1])
  flood(ground, start, max_span, neck_bounds, cell => neck.has(cell))
}

fn Cut.beats(self, other: Cut) -> Bool {
  @rank() < other.rank()
    and (@neck.any(cell => other.has(cell)) or @head.cells.any(cell => other.has(cell)))
}

// Older books have no cuts with spurs. So those come last, or they'd give old places new names.
fn Cut.rank(self) -> (Bool, Int, Int, Int, Int) {
  (@has_spur, -@head.cells.size, @neck[0].y, @neck[0].x, @facing.x)
}

fn Cut.has(self, cell: Cell) -> Bool { @head.cells.has(cell) or @neck.has(cell) }

fn Cut.place(self) -> Place {
  Place {
    kind: :peninsula,
    anchor: @neck[0],
    spot: @head.heart(),
    bounds: @head.bounds.grown(1),
    size: @head.cells.size,
    facing: @facing,
  }
}
