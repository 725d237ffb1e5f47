// How the geese move. Distances are in cells, and speeds in cells a second.
import vectors { Vec2, vec2 }
import ../land/grid { Cell }
import ../landforms/place { Place }

pub type Vector = Vec2<F64>

const top_speed = 90.0

// A flight back to a place has ended once they arrive, or are steered somewhere else.
type Errand = free | flying_back(to: Place) | ended(place: Place)

pub type Flight {
  pub readonly position: Vector,
  pub readonly course: Vector = vec2(0.96, -0.28),  // This always has a length of 1.
  pub readonly degrees: F64 = -16.0,  // The way that they face, which swings round to the course.
  errand: Errand = :free,
  velocity: Vector = vec2(0.0, 0.0),
  pull: Vector = vec2(0.0, 0.0),
}

pub fn middle_of(cell: Cell) -> Vector { vec2(F64(cell.x) + 0.5, F64(cell.y) + 0.5) }

pub fn Flight.new(over: Cell) -> Flight { Flight { position: middle_of(over) } }

// Steering gives up any flight back.
pub fn Flight.steer(edit self, toward: Vector) {
  @course = toward.normalize() else return
  @end_errand()
}

pub fn Flight.fly_back_to(edit self, place: Place) {
  @steer(destination_for(place) - @position)
  @errand = :flying_back(place)
}

fn destination_for(place: Place) -> Vector { middle_of(place.bounds.middle()) }

pub fn Flight.is_flying_back(self) -> Bool { @errand is :flying_back(_) }

fn Flight.end_errand(edit self) {
  if @errand is :flying_back(place) { @errand = :ended(place) }
}

// The place of a flight back that has ended. It's given only once.
pub fn Flight.take_ended_errand(edit self) -> Place? {
  :ended(place) = @errand else return none
  @errand = :free
  place
}

// Moves them by hand. A hand trembles, so the course follows the last several moves.
pub fn Flight.drag(edit self, distance: Vector) {
  @position += distance
  @velocity = vec2(0.0, 0.0)
  @pull = @pull * 0.8 + distance
  @steer(@pull)
}

pub fn Flight.fling(edit self, velocity: Vector) {
  @steer(velocity)
  @velocity = @course * min(velocity.length(), top_speed)
}

// Eases toward `speed` along the course, unless they're flying back.
pub fn Flight.advance(edit self, seconds: F64, speed: F64) {
  turn = (@course.y.atan2(@course.x).to_degrees() - @degrees + 180.0).floor_mod(360.0) - 180.0
  @degrees += turn * eased(5.0, seconds)
  if @errand is :flying_back(place) { return @approach(destination_for(place), seconds) }

  @velocity += (@course * speed - @velocity) * eased(3.0, seconds)
  @position += @velocity * seconds
}

// They cover a share of what's left each second, so even a very long way back takes only a few.
fn Flight.approach(edit self, destination: Vector, seconds: F64) {
  left = (destination - @position).length()
  step = max(left * eased(2.5, seconds), 10.0 * seconds)
  @velocity = vec2(0.0, 0.0)
  if step < left {
    @position += @course * step
  } else {
    @position = destination
    @end_errand()
  }
}

// Where they'll be in a second, if nothing changes.
pub fn Flight.soon(self) -> Vector { @position + @velocity }

// The share of a gap that closes in this time, which comes out the same at any frame rate.
fn eased(rate: F64, seconds: F64) -> F64 { 1.0 - (-rate * seconds).exp() }
