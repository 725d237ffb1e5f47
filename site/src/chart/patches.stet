// Draws the ground that has been in view, a square patch at a time. A patch has the same number of
// soundings at any scale, so each stands for more cells as the chart is zoomed out.
import vectors { vec2 }
import ../land/grid { Area, Cell }
import ../land/ground { Ground }
import ../land/terrain { Seed, Sounder }
import ../maps/contours { outline, units_per_cell }
import ../maps/scenery { Sheet }
import ../story/travelogue { Entry }
import ./frame { Frame }
import ./ink { Ink, sepia }
import ./leg { Leg }

const soundings_across = 48
const least_pixels_a_sounding = 1.25

// A patch overlaps its neighbors by one sounding, so that no seam shows. Its contours close up
// further out, where that can't be seen.
const margin = 4
const unsounded = -1000

// Its soundings are `step` cells apart.
pub data Square { step: Int, position: Cell }

// `mask` is a path round the charted ground, in cells from the square's corner. Nothing outside it
// may be shown.
pub data Patch { key square: Square, views: List<Area>, mask: Text, inks: List<Ink> }

// Every view that's charted, and that this frame's patches may reach.
pub fn views_near(frame: Frame, log: [Entry], legs: Map<Text, Leg>) -> List<Area> {
  claim every view in result {
    (any entry in log { entry.view == view }) or any _, leg in legs { leg.views.has(view) }
  }

  claim every entry in log {
    not entry.view.meets(frame.cells()) or result.has(entry.view)
  }

  claim every _, leg in legs {
    every view in leg.views { not view.meets(frame.cells()) or result.has(view) }
  }

  near = frame.cells().grown((soundings_across + margin) * step_for(frame))
  var views = log.map(entry => entry.view).filter(view => view.meets(near))
  for _, leg in legs { views.append(leg.views.filter(view => view.meets(near))) }
  views
}

fn step_for(frame: Frame) -> Int {
  var step = 1
  while F64(step) * frame.scale < least_pixels_a_sounding { step *= 2 }
  step
}

// The squares that cover the frame, from its middle outward.
pub fn squares_for(frame: Frame) -> List<Square> {
  step = step_for(frame)
  middle = frame.cells().middle().block(step * soundings_across)
  frame.cells()
    .in_blocks(step * soundings_across)
    .sorted_by(position => (position.x - middle.x).abs() + (position.y - middle.y).abs())
    .map(position => Square { step, position })
}

pub fn Square.area(self) -> Area {
  side = @step * soundings_across
  (left, top) = (@position.x * side, @position.y * side)
  Area { left, top, right: left + side - 1, bottom: top + side - 1 }
}

// The parts of the views that are in the square or its margin.
pub fn Square.parts_of(self, views: [Area]) -> List<Area> {
  require @step >= 1

  // They have no ground that isn't in a view, and leave out none of the square's that is.
  claim every part in result {
    any view in views { view.covers(part) }
  }

  claim every cell: Cell {
    if @area().has(cell) and any view in views { view.has(cell) } {
      any part in result { part.has(cell) }
    }
  }

  reach = @area().grown(margin * @step)
  var parts = List<Area>()
  for view in views {
    if not view.meets(reach) { continue }
    if view.covers(reach) { return [reach] }
    part = view.within(reach)
    if parts.last() is some(last) and last.covers(part) { continue }
    parts.push(part)
  }

  parts
}

// The SVG transform that puts a patch's mask in its place.
pub fn Square.placement(self, frame: Frame) -> Text {
  corner = frame.pixel_of(vec2(F64(@area().left), F64(@area().top)))
  "translate({corner.x.round_to(2)} {corner.y.round_to(2)}) scale({frame.scale})"
}

// From the units of a patch's inks to those of its mask.
pub fn Square.ink_scale(self) -> F64 { F64(@step) / F64(units_per_cell) }

// `views` are the square's parts of what's charted.
pub fn Patch.new(seed: Seed, square: Square, views: List<Area>) -> Patch {
  shown = square.area().blocks(square.step)
  known = shown.grown(margin)
  cells = cells_to_sound(known, square.step, views)
  var sounder = Sounder(seed)
  ground = Ground(known, sounding => {
    cell = cells[index_in(known, sounding)] else return unsounded
    sounder.height(cell)
  })

  Patch { square, views, mask: mask(square, views), inks: paint(ground, shown) }
}

// Thousands of views can overlap in one patch, which would be slow to draw, so they're joined on a
// grid. Its grain is one cell, or else well under a pixel.
fn mask(square: Square, views: [Area]) -> Text {
  (area, grain) = (square.area(), max(1, square.step / 4))
  grains = area.grown(square.step).blocks(grain)
  var is_charted = List.filled(grains.width() * grains.height(), false)
  for view in views {
    part = view.blocks(grain).within(grains)
    if part.width() <= 0 { continue }
    for y in part.top..=part.bottom {
      start = index_in(grains, Cell { x: part.left, y })
      is_charted[start..start + part.width()].fill(true)
    }
  }

  // Each run of grains takes in the rows below it that are just the same.
  var path = ""
  rows = is_charted.chunks(grains.width()).list()
  var y = 0
  while y < rows.size {
    height = rows[y..].find_where(row => row != rows[y]) else rows.size - y
    var x = 0
    while rows[y][x..].find(true) is some(gap) {
      x += gap
      width = rows[y][x..].find(false) else grains.width() - x
      (left, top) = ((grains.left + x) * grain - area.left, (grains.top + y) * grain - area.top)
      path.add("M{left} {top}h{width * grain}v{height * grain}h{-width * grain}z")
      x += width
    }

    y += height
  }

  path
}

// For each sounding that's near a view, the charted cell that's nearest to its middle. So no height
// that he hasn't seen has any effect on the chart.
fn cells_to_sound(soundings: Area, step: Int, views: [Area]) -> List<Cell?> {
  claim every sounded in result {
    sounded is not some(cell) or any view in views { view.has(cell) }
  }

  var cells = List<Cell?>.filled(soundings.width() * soundings.height(), none)
  for view in views {
    if view.width() <= 0 or view.height() <= 0 { continue }
    near = view.blocks(step).grown(2).within(soundings)
    for y in near.top..=near.bottom {
      for x in near.left..=near.right {
        middle = Cell { x: x * step + step / 2, y: y * step + step / 2 }
        cell = view.nearest_to(middle)
        edit best = cells[index_in(soundings, Cell { x, y })]
        if best is some(other) and apart(other, middle) <= apart(cell, middle) { continue }
        best = cell
      }
    }
  }

  cells
}

fn index_in(area: Area, cell: Cell) -> Int {
  (cell.y - area.top) * area.width() + cell.x - area.left
}

fn apart(a: Cell, b: Cell) -> Int { (a.x - b.x).abs() + (a.y - b.y).abs() }

// A line round the charted ground. It goes under all of the patches, which hide its inner parts.
pub fn Patch.edge(self) -> Ink {
  Ink { role: "edge", path: @mask, stroke: "#cdb88a", width: 2.5 }
}

// The map's colors, as they might be washed onto old paper.
table tint(sheet: Sheet) -> Literal {
  :deep      => "#93bbbb"
  :shelf     => "#a5c8c3"
  :shallows  => "#bdd8cc"
  :sand      => "#e9dfa9"
  :meadow    => "#d3d89e"
  :pasture   => "#c3cf92"
  :downs     => "#b5c488"
  :foothills => "#c0c286"
  :moor      => "#d0c58a"
  :heath     => "#dcc48b"
  :bracken   => "#dbb67f"
  :scree     => "#d1a374"
  :crags     => "#c1906e"
  :cliffs    => "#b89782"
  :frost     => "#cdb9a8"
  :snow      => "#e6ddd3"
  :ice       => "#ffffff"
}

fn paint(ground: Ground, frame: Area) -> List<Ink> {
  (reach, side) = (margin * units_per_cell, (soundings_across + 2 * margin) * units_per_cell)
  var inks: List<Ink> = [
    Ink { role: "sea", path: "M{-reach} {-reach}h{side}v{side}h{-side}z", fill: "#86b0b4" },
  ]
  for sheet in Sheet.all {
    path = outline(ground, sheet.level, frame)
    if path.is_empty() { break }
    inks.push(match sheet.level {
      0 => Ink { role: "coast", path, fill: tint(sheet), stroke: sepia, width: 0.9 }
      level if level < 0 => Ink { role: "depth", path, fill: tint(sheet), is_contour: true }
      else => Ink {
        role: "height",
        path,
        fill: tint(sheet),
        stroke: "#6b4a2450",
        width: 0.5,
        is_contour: true,
      }
    })
  }

  inks
}
