// The test for a peninsula, which is land that one short, straight cut would sever from the
// mainland.
import ../land/grid { Area, Cell }
import ../land/ground { Ground }
import ./place { Place }
import ./region { Region, flood, is_mainland }
import ./waters { is_on_mainland }

pub const max_neck = 6
pub const min_area = 14

// A peninsula fits in a square of this size, and the land that it hangs from doesn't.
const max_span = 15

const east = Cell { x: 1, y: 0 }
const south = Cell { x: 0, y: 1 }

// The neck runs from shore to shore, and the head is on the side that it's `facing`.
type Cut { neck: List<Cell>, facing: Cell, head: Region }

// The peninsulas whose necks begin in `area`. Each can usually be cut in many places, and only the
// cut that severs the most land counts.
pub fn peninsulas_in(ground: Ground, area: Area) -> List<Place> {
  claim every place in result { is_mainland(ground, place.anchor) }

  cuts = area.grown(max_span).cells().flat_map(cell => cuts_from(ground, cell))
  cuts
    .filter(cut => area.has(cut.neck[0]) and not cuts.any(rival => rival.beats(cut)))
    .map(cut => cut.place())
    .filter(place => is_on_mainland(ground, place.anchor))
}

// The land beyond a peninsula's neck. It may be on an island, if the place is from an older book.
pub fn trace_head(ground: Ground, peninsula: Place) -> Region? {
  along = if peninsula.facing.x == 0 { east } else { south }
  beyond(ground, try neck_from(ground, peninsula.anchor, along), peninsula.facing)
}

fn cuts_from(ground: Ground, start: Cell) -> List<Cut> {
  var cuts = List<Cut>()
  for along in [east, south] {
    neck = neck_from(ground, start, along) else continue
    (ahead, behind) = (along.turned(), along.turned().turned().turned())
    if landing(ground, neck, ahead) is none or landing(ground, neck, behind) is none { continue }

    cut = match (beyond(ground, neck, ahead), beyond(ground, neck, behind)) {
      (some(head), none) => Cut { neck, facing: ahead, head }
      (none, some(head)) => Cut { neck, facing: behind, head }
      else => continue
    }

    // A head that's small beside its neck is only a bulge in the shore.
    if cut.head.cells.size >= max(min_area, 2 * cut.neck.size * cut.neck.size) { cuts.push(cut) }
  }

  cuts
}

// The land in a line from `start`, if it's short and has water at both ends.
fn neck_from(ground: Ground, start: Cell, along: Cell) -> List<Cell>? {
  if ground.is_wet(start) or not ground.is_wet(start.moved(along, -1)) { return none }

  for length in 1..=max_neck {
    if ground.is_wet(start.moved(along, length)) {
      return List.filled_by(length, index => start.moved(along, index))
    }
  }

  none
}

// The first dry cell on one side of the neck.
fn landing(ground: Ground, neck: [Cell], facing: Cell) -> Cell? {
  neck.map(cell => cell.moved(facing)).first_where(cell => not ground.is_wet(cell))
}

// The land on one side of the neck, unless it's too wide to be a peninsula.
fn beyond(ground: Ground, neck: [Cell], facing: Cell) -> Region? {
  neck_bounds = Area.around(neck[0], 0).including(neck[neck.size - 1])
  flood(ground, try landing(ground, neck, facing), max_span, neck_bounds, cell => neck.has(cell))
}

fn Cut.beats(self, other: Cut) -> Bool {
  @rank() < other.rank()
    and (@neck.any(cell => other.has(cell)) or @head.cells.any(cell => other.has(cell)))
}

fn Cut.rank(self) -> (Int, Int, Int, Int) { (-@head.cells.size, @neck[0].y, @neck[0].x, @facing.x) }

fn Cut.has(self, cell: Cell) -> Bool { @head.cells.has(cell) or @neck.has(cell) }

fn Cut.place(self) -> Place {
  Place {
    kind: :peninsula,
    anchor: @neck[0],
    spot: @head.heart(),
    bounds: @head.bounds.grown(1),
    size: @head.cells.size,
    facing: @facing,
  }
}
