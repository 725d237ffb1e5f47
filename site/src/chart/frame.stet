// The part of the country that the chart shows, and how large.
import vectors { vec2 }
import extra/gestures { Motion }
import ../flight/flight { Vector }
import ../land/grid { Area, Cell, cell_meters }
import ../story/travelogue { Entry }
import ./leg { Leg }

// Pixels to a cell, at the closest zoom.
pub const closest = 16.0

// Its size is in pixels, its middle is in cells, and its scale is in pixels to a cell.
pub data Frame { width: Int, height: Int, middle: Vector, scale: F64 }

// All that has been charted, named or flown over.
pub fn whole_journey(log: [Entry], legs: Map<Text, Leg>, geese: Vector) -> Area {
  var whole = Area.around(cell_at(geese), 0)
  for entry in log { whole = whole.joined(entry.view).including(entry.place.spot) }
  for _, leg in legs {
    for view in leg.views { whole = whole.joined(view) }
    for stroke in leg.strokes {
      for (x, y) in stroke.points { whole = whole.including(Cell { x, y }.block(cell_meters)) }
    }
  }

  whole
}

fn cell_at(position: Vector) -> Cell {
  Cell { x: position.x.floor().to_int_clamped(), y: position.y.floor().to_int_clamped() }
}

// Shows all of the area, with a margin for the title, the scale bar and the buttons.
pub fn Frame.fitted(area: Area, width: Int, height: Int) -> Frame {
  room = vec2(F64(width - 2 * min(56, width / 7)), F64(height - 2 * min(72, height / 7)))
  size = vec2(F64(area.width()), F64(area.height()))
  Frame {
    width,
    height,
    middle: vec2(F64(area.left), F64(area.top)) + size * 0.5,
    scale: min(closest, min(room.x / size.x, room.y / size.y)),
  }
}

fn Frame.half(self) -> Vector { vec2(F64(@width), F64(@height)) * 0.5 }

pub fn Frame.pixel_of(self, position: Vector) -> Vector { (position - @middle) * @scale + @half() }

pub fn Frame.position_at(self, pixel: Vector) -> Vector { (pixel - @half()) / @scale + @middle }

// Every cell that shows, even in part.
pub fn Frame.cells(self) -> Area {
  Area.around(cell_at(@position_at(vec2(0.0, 0.0))), 0)
    .including(cell_at(@position_at(@half() * 2.0)))
}

// What was under the gesture stays under it. It zooms out no further than to the scale `furthest`.
pub fn Frame.after(self, motion: Motion, furthest: F64) -> Frame {
  held = @position_at(vec2(motion.x - motion.dx, motion.y - motion.dy))
  scale = (@scale * motion.scale).clamp(furthest, closest)
  Frame { ..self, scale, middle: held - (vec2(motion.x, motion.y) - @half()) / scale }
}

// The longest round distance, in meters, that's drawn within this many pixels.
pub fn Frame.round_distance(self, pixels: Int) -> Int {
  most = F64(pixels * cell_meters) / @scale
  var power = 1
  while F64(power * 10) <= most { power *= 10 }
  power * ([5, 2].first_where(digit => F64(digit * power) <= most) else 1)
}
