// Draws the way that the geese have flown.
import vectors { vec2 }
import ../flight/flight { Vector }
import ../land/grid { cell_meters }
import ./frame { Frame }
import ./ink { Ink, red, xy }
import ./leg { Leg, Point }

pub fn draw(legs: Map<Text, Leg>, frame: Frame) -> List<Ink> {
  var onward = "", back = ""
  for _, leg in legs {
    for stroke in leg.strokes {
      path = trace(stroke.points, frame)
      if stroke.is_flight_back { back.add(path) } else { onward.add(path) }
    }
  }

  [
    Ink { role: "route", path: onward, stroke: red, width: 2.0 },
    Ink { role: "flight-back", path: back, stroke: red, width: 1.6, dashes: "6 7" },
  ]
}

// Leaves out whatever is outside the frame, and any point within a pixel of the one before.
fn trace(points: [Point], frame: Frame) -> Text {
  var path = "", from = pixel_of(points.first() else return "", frame), is_joined = false
  for index in 1..points.size {
    to = pixel_of(points[index], frame)
    is_small = max((to.x - from.x).abs(), (to.y - from.y).abs()) < 1.0
    if is_small and index < points.size - 1 { continue }

    (enter_x, leave_x) = shares_within(from.x, to.x, frame.width)
    (enter_y, leave_y) = shares_within(from.y, to.y, frame.height)
    (enter, leave) = (max(enter_x, enter_y), min(leave_x, leave_y))
    if enter < leave {
      if not is_joined { path.add("M{xy(from + (to - from) * enter)}") }
      path.add("L{xy(from + (to - from) * leave)}")
    }

    is_joined = enter < leave and leave == 1.0
    from = to
  }

  path
}

fn pixel_of(point: Point, frame: Frame) -> Vector {
  frame.pixel_of(vec2(F64(point.0), F64(point.1)) / F64(cell_meters))
}

// How far along a move it enters and leaves the range from 0 to `size`, as shares of the move.
fn shares_within(from: F64, to: F64, size: Int) -> (F64, F64) {
  if from == to {
    return (0.0, if 0.0 <= from <= F64(size) { 1.0 } else { 0.0 })
  }

  (low, high) = (-from / (to - from), (F64(size) - from) / (to - from))
  (max(0.0, min(low, high)), min(1.0, max(low, high)))
}
