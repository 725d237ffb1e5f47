// The state of the journey: where the geese are, and what's below them.
import ./flight/flight { Flight, Vector }
import ./flight/viewport { Viewport }
import ./land/grid { Cell }
import ./maps/atlas { Atlas }
import ./controls

const first_seed = 1

const cruising_speed = 5.0
const steered_speed = 24.0

pub var screen = Viewport(Window.size())
pub var geese = Flight(Cell { x: 0, y: 0 })
pub var country = Atlas(first_seed)
pub var is_hovering = Window.matches_media("(prefers-reduced-motion: reduce)")

pub live in_view = @screen.view(@geese.position)

task follow_window {
  loop {
    await Window.wait_for(["resize"])
    @screen = Viewport(Window.size())
  }
}

task chart_country {
  restart on @in_view

  while @country.work_toward(@in_view) { await sleep(5ms) }
}

task fly {
  var last_frame = await Window.next_frame()
  loop {
    now = await Window.next_frame()

    // A hidden tab gets no frames, so a long gap counts as a short one.
    advance(min(now - last_frame, 250.0) / 1000.0)
    last_frame = now
  }
}

fn advance(seconds: F64) {
  if controls.steering is some(direction) { @geese.steer(direction) }
  @geese.advance(seconds, speed())
}

fn speed() -> F64 {
  if controls.steering is not none { return steered_speed }
  if @is_hovering or controls.is_holding { 0.0 } else { cruising_speed }
}

pub fn toggle_hovering() { @is_hovering = not @is_hovering }

// The land follows the hand, so the geese go the other way.
pub fn drag(pixels: Vector) { @geese.drag(pixels / -F64(@screen.scale)) }

pub fn fling(pixels_a_second: Vector) { @geese.fling(pixels_a_second / -F64(@screen.scale)) }

pub fn tap(pixel: Vector) {
  @geese.steer(@screen.point_at(@geese.position, pixel) - @geese.position)
}
