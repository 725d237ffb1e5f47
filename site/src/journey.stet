// Flies the geese. As they move, it has the turtle look and the route recorded.
import ./book
import ./charting
import ./finder
import ./flight/flight { Flight, Vector }
import ./keys
import ./land/grid { Area, Cell }
import ./landforms/older_craters { widen_older_crater }
import ./landforms/place { Place }
import ./layout
import ./legs
import ./naming
import ./narration
import ./pointer
import ./surveying
import ./tracking

const start = Cell { x: 0, y: 0 }

const sightseeing_speed = 2.6
const cruising_speed = 5.0
const steered_speed = 24.0

pub var geese = Flight(start)
pub var is_hovering = Window.matches_media("(prefers-reduced-motion: reduce)")

pub live in_view = layout.screen.view(@geese.position)

// Moves to the book's country, and to where its last entry was written.
pub fn resume() {
  surveying.turn_to(book.travelogue.seed)
  @geese = Flight(book.travelogue.entries.last()?.view.middle() else start)
  narration.begin_again()
  charting.close()
  finder.clear()
  naming.drop()
  legs.turn_to(book.travelogue.seed)
}

// While it's paused, no time passes for the geese or for him. Hovering only stops the geese.
pub live is_paused = not book.is_open or charting.is_open or naming.is_box_open

task fly {
  run while not @is_paused

  var last_frame = await Window.next_frame()
  loop {
    now = await Window.next_frame()

    // A hidden tab gets no frames, so a long gap counts as a short one.
    advance(min(now - last_frame, 250.0) / 1000.0)
    last_frame = now
  }
}

fn advance(seconds: F64) {
  if keys.steering is some(direction) { @geese.steer(direction) }
  was_flying_back = @geese.is_flying_back()
  @geese.advance(seconds, speed())
  narration.look()
  tracking.record_move(is_flight_back: was_flying_back)
  if @geese.is_flying_back() { return }

  if @geese.take_ended_errand() is some(place) { narration.ask_about(place) }
  narration.carry_on(seconds, view_ahead(4.0))
}

fn speed() -> F64 {
  if keys.steering is not none { return steered_speed }
  if @is_hovering or pointer.is_holding { return 0.0 }

  // Left to themselves, the geese are too polite to carry him away from his subject, and the more
  // that he has still to name, the more they dawdle.
  match narration.turtle.topic.subject() {
    some(place) if not view_ahead(1.0).covers(place.bounds) => 0.0
    none if surveying.unnamed.is_empty() => cruising_speed
    else => sightseeing_speed / F64(1 + min(surveying.unnamed.size, 4))
  }
}

fn view_ahead(cells: F64) -> Area {
  layout.screen.view(@geese.soon() + @geese.course * (if @is_hovering { 0.0 } else { cells }))
}

pub fn fly_back_to(written: Place) {
  place = widen_older_crater(surveying.country.seed, written)
  tracking.finish_route()
  charting.close()
  @geese.fly_back_to(place)
  narration.turn_back()
}

pub fn toggle_hovering() { @is_hovering = not @is_hovering }

// The land follows the hand, so the geese go the other way.
pub fn drag(pixels: Vector) {
  @geese.drag(pixels / -F64(layout.screen.scale))
  narration.look()
  tracking.record_move(is_flight_back: false)
}

pub fn fling(pixels_a_second: Vector) { @geese.fling(pixels_a_second / -F64(layout.screen.scale)) }

pub fn turn_toward(point: Vector) { @geese.steer(point - @geese.position) }
