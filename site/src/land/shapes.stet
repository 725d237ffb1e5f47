// Noise alone seldom makes a crater or an island in a lake, so these shapes are stamped on it here
// and there. A river or a coast may still spoil one.
pub type Shape =
  | volcano(radius: F64, rise: F64)
  | basin(shores: List<F64>)
  | twin_hills(degrees: F64, rise: F64)
  | headland(radius: F64, shore_x: F64, shore_y: F64)

pub data Landmark { x: F64, y: F64, shape: Shape }

// The new height of the point (x, y).
pub fn Landmark.stamp(self, height: F64, x: F64, y: F64) -> F64 {
  (east, south) = (x - @x, y - @y)
  if max(east.abs(), south.abs()) > 20.0 { return height }

  match @shape {
    :volcano(radius, rise) => volcano(height, east.hypot(south) / radius, rise)
    :basin(shores) => basin(height, east.hypot(south), shores)
    :twin_hills(degrees, rise) => {
      (apart_x, apart_y) = (6.5 * degrees.to_radians().cos(), 6.5 * degrees.to_radians().sin())
      height
        + rise * (hill(east - apart_x, south - apart_y) + hill(east + apart_x, south + apart_y))
    }
    :headland(radius, shore_x, shore_y) => {
      along = ((east * shore_x + south * shore_y) / (shore_x * shore_x + shore_y * shore_y)).clamp(
        0.0,
        1.0,
      )
      neck = 1.3 - (east - along * shore_x).hypot(south - along * shore_y)
      inland = max(neck, radius - east.hypot(south))
      blend(inland * 14.0, height, ramp(east.hypot(south), radius + 1.0, 13.0))
    }
  }
}

fn hill(east: F64, south: F64) -> F64 { 1.0 - ramp(east.hypot(south), -1.5, 10.5) }

// `distance` is 1 at the foot of the cone.
fn volcano(height: F64, distance: F64, rise: F64) -> F64 {
  cone = 1.0 - ramp(distance, 0.0, 1.0)
  vent = 1.0 - ramp(distance, 0.0, 0.36)
  height + rise * (cone - 0.7 * vent)
}

// `shores` are the radii at which land and water change places, from the outermost in.
fn basin(height: F64, distance: F64, shores: [F64]) -> F64 {
  var inland = distance - shores[0]
  for index, radius in shores[1..] {
    inland = if index % 2 == 0 {
      max(inland, radius - distance)
    } else {
      min(inland, distance - radius)
    }
  }

  weight = 1.0 - ramp(distance - shores[0], 0.0, 8.0)
  blend(height, inland * 15.0, weight)
}

// Rises smoothly from 0 at `low` to 1 at `high`.
pub fn ramp(value: F64, low: F64, high: F64) -> F64 {
  share = ((value - low) / (high - low)).clamp(0.0, 1.0)
  share * share * (3.0 - 2.0 * share)
}

pub fn blend(from: F64, to: F64, share: F64) -> F64 { from + (to - from) * share }
