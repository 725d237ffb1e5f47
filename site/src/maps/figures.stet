// The red line that shows what the turtle recognized in a place.
import ../land/grid { Area, Cell }
import ../land/ground { Ground }
import ../landforms/gorges
import ../landforms/peninsulas
import ../landforms/place { Place }
import ../landforms/region { Region }
import ../landforms/relief
import ../landforms/waters
import ./contours { outline, to_units, units_per_cell }

// How far the ground has to reach beyond a place's bounds.
pub const margin = 9

// An SVG path, with (0, 0) at the top left corner of `frame`.
pub fn figure(ground: Ground, place: Place, frame: Area) -> Text {
  match place.kind {
    :lake | :island | :lake_island | :nested_pond =>
      shore(ground, waters.trace_body(ground, place.anchor), frame)
    :peninsula => shore(ground, peninsulas.trace_head(ground, place), frame)
    :gorge => shore(ground, gorges.trace_floor(ground, place.anchor), frame)
    :peak => ring(place.spot, 3, frame)
    :crater => {
      lake = relief.filled(ground, place)
      shore(lake, waters.trace_body(lake, place.anchor), frame)
    }
    :pass => way_over(place, frame)
  }
}

// Raises the region and sinks all else, keeping the slopes so that the line falls on the real
// shore.
fn shore(ground: Ground, traced: Region?, frame: Area) -> Text {
  region = traced else panic("a place that passed its test can be traced")
  raised = Ground(region.bounds.grown(1), cell => {
    height = ground.height(cell)
    from_shore = if height > 0 { height } else { 1 - height }
    if region.cells.has(cell) { from_shore } else { 1 - from_shore }
  })

  // Water is all one piece even where its cells meet only at a corner.
  outline(raised, 0, frame, joins_corners: ground.is_wet(region.first()))
}

fn ring(middle: Cell, cells: Int, frame: Area) -> Text {
  radius = cells * units_per_cell
  arc = "a{radius} {radius} 0 1 1"
  "M{point(middle, frame)}m{-radius} 0{arc} {2 * radius} 0{arc} {-2 * radius} 0Z"
}

// A line over the pass, with an arrowhead at each end.
fn way_over(place: Place, frame: Area) -> Text {
  arrows = [4, -4].map(steps => {
    tip = point(place.spot.moved(place.facing, steps), frame)
    (x, y) = (-3 * steps * place.facing.x, -3 * steps * place.facing.y)
    "M{point(place.spot, frame)}L{tip}M{tip}l{x - y} {y + x}M{tip}l{x + y} {y - x}"
  })

  arrows.join("")
}

fn point(cell: Cell, frame: Area) -> Text {
  "{to_units(F64(cell.x - frame.left))} {to_units(F64(cell.y - frame.top))}"
}
