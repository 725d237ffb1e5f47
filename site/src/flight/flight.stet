// How the geese move. Distances are in cells, and speeds in cells a second.
import vectors { Vec2, vec2 }
import ../land/grid { Cell }

pub type Vector = Vec2<F64>

const top_speed = 90.0

pub type Flight {
  pub readonly position: Vector,
  pub readonly course: Vector = vec2(0.96, -0.28),  // This always has a length of 1.
  pub readonly degrees: F64 = -16.0,  // The way that they face, which swings round to the course.
  pub readonly destination: Vector? = none,
  velocity: Vector = vec2(0.0, 0.0),
  pull: Vector = vec2(0.0, 0.0),
}

pub fn middle_of(cell: Cell) -> Vector { vec2(F64(cell.x) + 0.5, F64(cell.y) + 0.5) }

pub fn Flight.new(over: Cell) -> Flight { Flight { position: middle_of(over) } }

// Steering gives up any destination.
pub fn Flight.steer(edit self, toward: Vector) {
  @course = toward.normalize() else return
  @destination = none
}

pub fn Flight.head_for(edit self, cell: Cell) {
  @steer(middle_of(cell) - @position)
  @destination = middle_of(cell)
}

// Moves them by hand. A hand trembles, so the course follows the last several moves.
pub fn Flight.drag(edit self, distance: Vector) {
  @position += distance
  @velocity = vec2(0.0, 0.0)
  @pull = @pull * 0.8 + distance
  @steer(@pull)
}

pub fn Flight.fling(edit self, velocity: Vector) {
  @steer(velocity)
  @velocity = @course * min(velocity.length(), top_speed)
}

// Eases toward `speed` along the course, or else flies on toward the destination.
pub fn Flight.advance(edit self, seconds: F64, speed: F64) {
  turn = (@course.y.atan2(@course.x).to_degrees() - @degrees + 180.0).floor_mod(360.0) - 180.0
  @degrees += turn * eased(5.0, seconds)
  if @destination is some(destination) { return @approach(copy destination, seconds) }

  @velocity += (@course * speed - @velocity) * eased(3.0, seconds)
  @position += @velocity * seconds
}

// They cover a share of what's left each second, so even a very long way back takes only a few.
fn Flight.approach(edit self, destination: Vector, seconds: F64) {
  left = (destination - @position).length()
  step = max(left * eased(2.5, seconds), 10.0 * seconds)
  @velocity = vec2(0.0, 0.0)
  if step < left {
    @position += @course * step
  } else {
    @position = destination
    @destination = none
  }
}

// Where they'll be in a second, if nothing changes.
pub fn Flight.soon(self) -> Vector { @position + @velocity }

// The share of a gap that closes in this time, which comes out the same at any frame rate.
fn eased(rate: F64, seconds: F64) -> F64 { 1.0 - (-rate * seconds).exp() }
