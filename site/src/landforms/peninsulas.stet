// The test for a peninsula, which is land that one short, straight cut would sever from the
// mainland.
import ../land/grid { Area, Cell }
import ../land/ground { Ground }
import ./place { Place }
import ./region { Region, flood, is_mainland }
import ./waters { is_on_mainland }

pub const max_neck = 6
pub const min_area = 14

// A peninsula and its neck fit in a square of this size.
pub const max_span = 15

const east = Cell { x: 1, y: 0 }
const south = Cell { x: 0, y: 1 }

// The neck runs from shore to shore, and the head is on the side that it's `facing`. Usually the
// first land on that side is the head, and on the other it's the mainland. If not, it has a spur.
type Cut { neck: List<Cell>, facing: Cell, head: Region, has_spur: Bool }

// The peninsulas whose necks begin in `area`. Each can usually be cut in many places, and only the
// cut that severs the most land counts.
pub fn peninsulas_in(ground: Ground, area: Area) -> List<Place> {
  claim every place in result { is_mainland(ground, place.anchor) }

  cuts = area.grown(max_span).cells().flat_map(cell => cuts_from(ground, cell))
  cuts
    .filter(cut => area.has(cut.neck[0]) and not cuts.any(rival => rival.beats(cut)))
    .map(cut => cut.place())
    .filter(place => is_on_mainland(ground, place.anchor))
}

// The land beyond a peninsula's neck. It may be on an island, if the place is from an older book.
pub fn trace_head(ground: Ground, peninsula: Place) -> Region? {
  along = if peninsula.facing.x == 0 { east } else { south }
  beyond(ground, try neck_from(ground, peninsula.anchor, along), peninsula.spot)
}

fn cuts_from(ground: Ground, start: Cell) -> List<Cut> {
  var cuts = List<Cut>()
  for along in [east, south] {
    neck = neck_from(ground, start, along) else continue
    if best_cut(ground, neck, along.turned()) is some(cut) { cuts.push(cut) }
  }

  cuts
}

fn best_cut(ground: Ground, neck: [Cell], ahead: Cell) -> Cut? {
  behind = ahead.turned().turned()
  (front, back) = (landings(ground, neck, ahead), landings(ground, neck, behind))
  if front.is_empty() or back.is_empty() { return none }

  cuts = cuts_facing(ground, neck, ahead, front, back[0])
    + cuts_facing(ground, neck, behind, back, front[0])
  cuts.min_by(cut => cut.rank())
}

// `opposite` is the first land on the other side of the neck.
fn cuts_facing(
  ground: Ground,
  neck: [Cell],
  facing: Cell,
  starts: [Cell],
  opposite: Cell,
) -> List<Cut> {
  var cuts = List<Cut>()
  for index, start in starts {
    head = beyond(ground, neck, start) else continue

    // A head that's small beside its neck is only a bulge in the shore.
    if head.cells.size < max(min_area, 2 * neck.size * neck.size) { continue }

    has_spur = index > 0 or beyond(ground, neck, opposite) is not none
    cuts.push(Cut { neck, facing, head, has_spur })
  }

  cuts
}

// The land in a line from `start`, if it's short and has water at both ends.
fn neck_from(ground: Ground, start: Cell, along: Cell) -> List<Cell>? {
  if ground.is_wet(start) or not ground.is_wet(start.moved(along, -1)) { return none }

  for length in 1..=max_neck {
    if ground.is_wet(start.moved(along, length)) {
      return List.filled_by(length, index => start.moved(along, index))
    }
  }

  none
}

// The first cell of each stretch of land on one side of the neck.
fn landings(ground: Ground, neck: [Cell], facing: Cell) -> List<Cell> {
  var found = List<Cell>(), was_wet = true
  for cell in neck {
    beside = cell.moved(facing)
    if was_wet and not ground.is_wet(beside) { found.push(beside) }
    was_wet = ground.is_wet(beside)
  }

  found
}

// The land that the neck cuts off with `start`, unless it's too wide to be a peninsula.
fn beyond(ground: Ground, neck: [Cell], start: Cell) -> Region? {
  neck_bounds = Area.around(neck[0], 0).including(neck[neck.size - 1])
  flood(ground, start, max_span, neck_bounds, cell => neck.has(cell))
}

fn Cut.beats(self, other: Cut) -> Bool {
  @rank() < other.rank()
    and (@neck.any(cell => other.has(cell)) or @head.cells.any(cell => other.has(cell)))
}

// Older books have no cuts with spurs. So those come last, or they'd give old places new names.
fn Cut.rank(self) -> (Bool, Int, Int, Int, Int) {
  (@has_spur, -@head.cells.size, @neck[0].y, @neck[0].x, @facing.x)
}

fn Cut.has(self, cell: Cell) -> Bool { @head.cells.has(cell) or @neck.has(cell) }

fn Cut.place(self) -> Place {
  Place {
    kind: :peninsula,
    anchor: @neck[0],
    spot: @head.heart(),
    bounds: @head.bounds.grown(1),
    size: @head.cells.size,
    facing: @facing,
  }
}
