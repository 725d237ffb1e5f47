// The state of the journey: where the geese are, what's below them, and what the turtle is saying.
import ./book
import ./chart/leg { Slack, point_of }
import ./finder
import ./flight/flight { Flight, Vector, middle_of }
import ./keys
import ./land/grid { Area, Cell }
import ./landforms/place { Place }
import ./layout
import ./legs
import ./maps/atlas { in_full }
import ./naming
import ./narration
import ./pointer
import ./surveying

const start = Cell { x: 0, y: 0 }

const sightseeing_speed = 2.6
const cruising_speed = 5.0
const steered_speed = 24.0

// A tap within this many cells of a place asks about it.
const tap_reach = 5.0

const usual_slack = 3

pub var geese = Flight(start)
pub var is_hovering = Window.matches_media("(prefers-reduced-motion: reduce)")

// The chart takes the map's place, so while it's open nothing is in view, and the flight waits.
pub var is_chart_open = false

pub live in_view = layout.screen.view(@geese.position)

// Moves to the book's country, and to where its last entry was written.
pub fn resume() {
  surveying.turn_to(book.travelogue.seed)
  @geese = Flight(book.travelogue.entries.last()?.view.middle() else start)
  narration.begin_again()
  @is_chart_open = false
  finder.clear()
  naming.drop()
  legs.turn_to(book.travelogue.seed)
}

// Nothing moves the geese while this is so, and he begins no remark. It isn't the same as hovering.
pub live is_paused = not book.is_open or @is_chart_open or naming.is_box_open

task fly {
  run while not @is_paused

  var last_frame = await Window.next_frame()
  loop {
    now = await Window.next_frame()

    // A hidden tab gets no frames, so a long gap counts as a short one.
    advance(min(now - last_frame, 250.0) / 1000.0)
    last_frame = now
  }
}

fn advance(seconds: F64) {
  if keys.steering is some(direction) { @geese.steer(direction) }
  is_flight_back = @geese.is_flying_back()
  @geese.advance(seconds, speed())
  narration.look()
  has_arrived = is_flight_back and not @geese.is_flying_back()
  record_route(is_flight_back, if has_arrived { 0 } else { usual_slack })
  if @geese.is_flying_back() { return }

  if @geese.take_ended_errand() is some(place) { narration.ask_about(place) }
  narration.carry_on(seconds, view_ahead(4.0))
}

// The land isn't drawn in time to be seen on the way back to a place, so it isn't charted.
fn record_route(is_flight_back: Bool, slack: Slack) {
  legs.pass(point_of(@geese.position), is_flight_back, slack)
  if not @geese.is_flying_back() { legs.see(@in_view, slack) }
}

fn speed() -> F64 {
  if keys.steering is not none { return steered_speed }
  if @is_hovering or pointer.is_holding { return 0.0 }

  // Left to themselves, the geese are too polite to carry him away from his subject, and the more
  // that he has still to name, the more they dawdle.
  match narration.turtle.topic.subject() {
    some(place) if not view_ahead(1.0).covers(place.bounds) => 0.0
    none if surveying.unnamed.is_empty() => cruising_speed
    else => sightseeing_speed / F64(1 + min(surveying.unnamed.size, 4))
  }
}

fn view_ahead(cells: F64) -> Area {
  layout.screen.view(@geese.soon() + @geese.course * (if @is_hovering { 0.0 } else { cells }))
}

pub fn fly_back_to(written: Place) {
  place = in_full(surveying.country.seed, written)
  legs.pass(point_of(@geese.position), @geese.is_flying_back(), 0)
  roll_up_chart()
  @geese.fly_back_to(place)
  narration.turn_back()
}

// Brings the book and the chart right up to date first.
pub fn unroll_chart() {
  narration.write_up()
  record_route(@geese.is_flying_back(), 0)
  @is_chart_open = true
}

pub fn roll_up_chart() { @is_chart_open = false }

pub fn toggle_hovering() { @is_hovering = not @is_hovering }

// The land follows the hand, so the geese go the other way.
pub fn drag(pixels: Vector) {
  @geese.drag(pixels / -F64(layout.screen.scale))
  narration.look()
  record_route(false, usual_slack)
}

pub fn fling(pixels_a_second: Vector) { @geese.fling(pixels_a_second / -F64(layout.screen.scale)) }

// Asks about the place, or turns the geese toward it if he can't see all of it.
pub fn tap_mark(marked: Place) {
  place = in_full(surveying.country.seed, marked)
  if @in_view.covers(place.bounds) {
    narration.ask_about(place)
  } else {
    @geese.steer(middle_of(place.bounds.middle()) - @geese.position)
  }
}

// Asks about a place that's near this bit of ground, or else turns the geese that way.
pub fn tap(pixel: Vector) {
  point = layout.screen.point_at(@geese.position, pixel)

  // An older book may name a place that the survey doesn't find.
  marked = surveying.country.places
    + surveying.named.map(entry => in_full(surveying.country.seed, entry.place))
  near =
    marked.filter(place => @in_view.covers(place.bounds) and distance(place, point) <= tap_reach)
  match near.min_by(place => distance(place, point)) {
    some(place) => narration.ask_about(place)
    none => @geese.steer(point - @geese.position)
  }
}

fn distance(place: Place, point: Vector) -> F64 { (middle_of(place.spot) - point).length() }
