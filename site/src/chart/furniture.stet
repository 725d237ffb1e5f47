// The grid, the border, the title, the compass rose and the scale bar.
import vectors { vec2 }
import ../flight/flight { Vector }
import ../land/grid { Area, Cell, cell_meters }
import ./frame { Frame }
import ./ink { Ink, Lettering, paper, red, sepia, xy }

pub const border = 12

// No name may be written on the pixels that are `taken`.
pub data Furniture {
  grid: Ink,
  inks: List<Ink> = [],
  lettering: List<Lettering> = [],
  taken: List<Area> = [],
}

pub fn Furniture.new(frame: Frame, subtitle: Str) -> Furniture {
  is_small = min(frame.width, frame.height) < 420

  // The scale bar is as long as a square of the grid.
  meters = frame.round_distance(if is_small { 120 } else { 160 })
  cells = F64(meters) / F64(cell_meters)
  shown = frame.cells()
  first = frame.pixel_of(
    vec2((F64(shown.left) / cells).floor(), (F64(shown.top) / cells).floor()) * cells
  )
  side = cells * frame.scale

  var furniture = Furniture { grid: grid(frame, first, side) }
  furniture.add_border(frame, first, side)
  furniture.add_title(subtitle, is_small)
  furniture.add_rose(frame, if is_small { 19 } else { 34 })
  furniture.add_scale_bar(frame, meters, side)
  furniture
}

// Every `apart` pixels from `first`, until `size` is passed.
fn ticks(first: F64, apart: F64, size: Int) -> List<F64> {
  List.filled_by(((F64(size) - first) / apart).ceil().to_int_clamped(), n => first + F64(n) * apart)
}

fn grid(frame: Frame, first: Vector, side: F64) -> Ink {
  lines = ticks(first.x, side, frame.width).map(x => "M{xy(vec2(x, 0.0))}v{frame.height}")
    + ticks(first.y, side, frame.height).map(y => "M{xy(vec2(0.0, y))}h{frame.width}")
  Ink { role: "grid", path: lines.join(""), stroke: "#4a3a281c" }
}

fn box(left: F64, top: F64, right: F64, bottom: F64) -> Text {
  "M{xy(vec2(left, top))}H{right.round_to(1)}V{bottom.round_to(1)}H{left.round_to(1)}Z"
}

// A checkered band, which keeps step with the grid.
fn Furniture.add_border(edit self, frame: Frame, first: Vector, side: F64) {
  (width, height, inner, outer) = (F64(frame.width), F64(frame.height), F64(border), 8.0)
  var checks = ""
  for x in ticks(first.x, side / 2.0, frame.width) {
    (from, to) = (max(inner, x), min(width - inner, x + side / 4.0))
    if from < to {
      checks.add(box(from, outer, to, inner) + box(from, height - inner, to, height - outer))
    }
  }

  for y in ticks(first.y, side / 2.0, frame.height) {
    (from, to) = (max(inner, y), min(height - inner, y + side / 4.0))
    if from < to {
      checks.add(box(outer, from, inner, to) + box(width - inner, from, width - outer, to))
    }
  }

  // The second box runs the other way round, and so makes a hole in the first.
  mount = box(0.0, 0.0, width, height) + box(width - inner, inner, inner, height - inner)
  rules =
    [4.5, outer - 0.5, inner - 0.5].map(inset => box(inset, inset, width - inset, height - inset))
  @inks.push(Ink { role: "border", path: mount, fill: paper })
  @inks.push(Ink { role: "border", path: checks, fill: sepia })
  @inks.push(Ink { role: "border", path: rules.join(""), stroke: sepia })
}

fn Furniture.add_title(edit self, subtitle: Str, is_small: Bool) {
  (size, width) = if is_small { (14, 170) } else { (20, 240) }
  corner = border + size / 2
  @taken.push(Area {
    left: corner,
    top: corner,
    right: corner + width,
    bottom: corner + size * 5 / 2,
  })

  at = vec2(F64(corner + width / 2), F64(corner + size))
  @lettering.push(Lettering { role: "title", text: "A Chart of Our Wanderings", at, size })
  below = at + vec2(0.0, F64(size))
  @lettering.push(Lettering { role: "subtitle", text: subtitle, at: below, size: size / 2 + 4 })
}

fn Furniture.add_rose(edit self, frame: Frame, radius: Int) {
  spot = Cell { x: frame.width - border - radius - 12, y: border + radius + 22 }
  (middle, reach) = (vec2(F64(spot.x), F64(spot.y)), F64(radius))
  @taken.push(Area.around(spot, radius).including(Cell { ..spot, y: 0 }))
  for share in [0.62, 0.7] {
    ring = (reach * share).round_to(1)
    path = "M{xy(middle)}m{-ring} 0a{ring} {ring} 0 1 1 {2.0 * ring} 0a{ring} {ring} 0 1 1 {-2.0 * ring} 0"
    @inks.push(Ink { role: "rose", path, stroke: sepia, width: 0.6 })
  }

  // These are eighths of a turn from north. The short points are drawn first.
  for eighths in [1, 3, 5, 7, 2, 4, 6, 0] {
    tip = toward(eighths) * (reach * if eighths % 2 == 0 { 1.0 } else { 0.62 })
    for side in [-1, 1] {
      path = "M{xy(middle)}l{xy(tip)}L{xy(middle + toward(eighths + side) * (reach * 0.2))}Z"
      fill = if side < 0 { paper } else if eighths == 0 { red } else { sepia }
      @inks.push(Ink { role: "rose", path, fill, stroke: sepia, width: 0.6 })
    }
  }

  @lettering.push(Lettering {
    role: "north",
    text: "N",
    at: middle - vec2(0.0, reach + 4.0),
    size: 14,
  })
}

fn toward(eighths: Int) -> Vector {
  angle = F64(45 * eighths).to_radians()
  vec2(angle.sin(), -angle.cos())
}

fn Furniture.add_scale_bar(edit self, frame: Frame, meters: Int, length: F64) {
  corner = Cell { x: border + 14, y: frame.height - border - 12 }
  (left, top, bottom) = (F64(corner.x), F64(corner.y - 5), F64(corner.y))
  @taken.push(Area.around(corner, 26)
    .including(Cell { ..corner, x: corner.x + length.to_int_clamped() }))

  quarters =
    [0.0, 0.5].map(from => box(left + from * length, top, left + (from + 0.25) * length, bottom))
  @inks.push(Ink {
    role: "scale-bar",
    path: box(left, top, left + length, bottom),
    fill: paper,
    stroke: sepia,
  })

  @inks.push(Ink { role: "scale-checks", path: quarters.join(""), fill: sepia })

  text = if meters < 1000 { "{meters}\u{a0}m" } else { "{(meters / 1000).with_commas()}\u{a0}km" }
  @lettering.push(Lettering {
    role: "distance",
    text,
    at: vec2(left + length / 2.0, top - 6.0),
    size: 13,
  })
}
