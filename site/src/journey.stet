// The state of the journey: where the geese are, what's below them, and what the turtle is saying.
import ./book
import ./chart/leg { Slack, point_of }
import ./finder
import ./flight/flight { Flight, Vector, middle_of }
import ./flight/viewport { Viewport }
import ./keys
import ./land/grid { Area, Cell }
import ./landforms/place { Place }
import ./legs
import ./maps/atlas { Atlas, in_full }
import ./maps/backlog { Backlog }
import ./naming
import ./pointer
import ./story/copies { first_seed }
import ./story/narrator { Narrator, topic_for }
import ./story/travelogue { Sighting }
import ./unread

const start = Cell { x: 0, y: 0 }

const sightseeing_speed = 2.6
const cruising_speed = 5.0
const steered_speed = 24.0

// A tap within this many cells of a place asks about it.
const tap_reach = 5.0

const usual_slack = 3

pub var screen = Viewport(Window.size())
pub var geese = Flight(start)
pub var country = Atlas(first_seed)
pub var turtle = Narrator(@screen.view(@geese.position))
pub var is_hovering = Window.matches_media("(prefers-reduced-motion: reduce)")

// The chart takes the map's place, so while it's open nothing is in view, and the flight waits.
pub var is_chart_open = false

var backlog = Backlog()

pub live in_view = @screen.view(@geese.position)

// Whatever moves the geese or resizes the map has to tell the turtle.
tested claim @turtle.view == @in_view

// A name can reach into the view from a place that's outside it.
pub live named = book.travelogue.entries.filter(entry => @in_view.grown(24).has(entry.place.spot))

pub live unnamed = @country.places.filter(place => {
  @in_view.covers(place.bounds) and not @named.any(entry => entry.place.is_same(place))
})

// Moves to the book's country, and to where its last entry was written.
pub fn resume() {
  @country = Atlas(book.travelogue.seed)
  @geese = Flight(book.travelogue.entries.last()?.view.middle() else start)
  @turtle = Narrator(@in_view)
  @backlog = Backlog()
  @is_chart_open = false
  finder.clear()
  naming.drop()
  legs.turn_to(book.travelogue.seed)
}

live has_notice = unread.notice is not none or legs.is_damaged

task follow_window {
  restart on @has_notice

  loop {
    @screen = Viewport(Window.size(), has_notice: @has_notice)
    look()
    await Window.wait_for(["resize"])
  }
}

// On the way back to a place, he notices only what the survey finds in time.
fn look() {
  @turtle.look(@in_view)
  if not book.is_open or @is_chart_open { return }
  @turtle.notice(@country.places)
  if not @geese.is_flying_back() { @country.defer(@in_view, edit @backlog) }
}

task survey_country {
  run while book.is_open
  restart on @in_view, @country.seed

  while @country.work_toward(@in_view, edit @backlog) is some(late) {
    @turtle.recall(late)

    // A hidden tab has no frames to make room for, and its timers can be a minute apart.
    if Window.is_visible() { await sleep(5ms) }
  }

  // His next remark would write up what he has caught up on, but none may be coming.
  if @is_paused or not Window.is_visible() { write_up() }
}

// Otherwise whatever has gone by since his last remark would be forgotten. A browser may end a
// hidden tab with no further warning.
task write_up_on_leaving {
  loop {
    await Window.wait_for(["visibilitychange", "pagehide"])
    write_up()
  }
}

// Nothing moves the geese while this is so, and he begins no remark. It isn't the same as hovering.
live is_paused = not book.is_open or @is_chart_open or naming.is_box_open

task fly {
  run while not @is_paused

  var last_frame = await Window.next_frame()
  loop {
    now = await Window.next_frame()

    // A hidden tab gets no frames, so a long gap counts as a short one.
    advance(min(now - last_frame, 250.0) / 1000.0)
    last_frame = now
  }
}

fn advance(seconds: F64) {
  if keys.steering is some(direction) { @geese.steer(direction) }
  is_flight_back = @geese.is_flying_back()
  @geese.advance(seconds, speed())
  look()
  has_arrived = is_flight_back and not @geese.is_flying_back()
  record_route(is_flight_back, if has_arrived { 0 } else { usual_slack })
  if not @geese.is_flying_back() { narrate(seconds) }
}

// The land isn't drawn in time to be seen on the way back to a place, so it isn't charted.
fn record_route(is_flight_back: Bool, slack: Slack) {
  legs.pass(point_of(@geese.position), is_flight_back, slack)
  if not @geese.is_flying_back() { legs.see(@in_view, slack) }
}

fn narrate(seconds: F64) {
  if @geese.take_ended_errand() is some(place) { ask_about(place) }

  turn = @turtle.turn
  @turtle.carry_on(seconds, @country.places, view_ahead(4.0), book.travelogue.entries)
  if @turtle.turn != turn { write_up() }
}

fn speed() -> F64 {
  if keys.steering is not none { return steered_speed }
  if @is_hovering or pointer.is_holding { return 0.0 }

  // Left to themselves, the geese are too polite to carry him away from his subject, and the more
  // that he has still to name, the more they dawdle.
  match @turtle.topic.subject() {
    some(place) if not view_ahead(1.0).covers(place.bounds) => 0.0
    none if @unnamed.is_empty() => cruising_speed
    else => sightseeing_speed / F64(1 + min(@unnamed.size, 4))
  }
}

fn view_ahead(cells: F64) -> Area {
  @screen.view(@geese.soon() + @geese.course * (if @is_hovering { 0.0 } else { cells }))
}

// He writes as he starts a remark, so that its comparison doesn't change while it's being
// read. What has gone by is written first, and so is part of that comparison.
fn write_up() {
  var sightings = @turtle.take_passed()
  if @turtle.topic is :discovery(place) { sightings.push(Sighting { place, view: @turtle.view }) }
  book.record(@country.seed, naming.offer(sightings))
}

fn ask_about(place: Place) {
  if @turtle.topic.subject() == place { return }
  @turtle.take_up(topic_for(place, book.travelogue.entries))
  write_up()
}

pub fn fly_back_to(written: Place) {
  place = in_full(@country.seed, written)
  legs.pass(point_of(@geese.position), @geese.is_flying_back(), 0)
  roll_up_chart()
  @geese.fly_back_to(place)
  @turtle.take_up(:turning_back)
}

// Brings the book and the chart right up to date first.
pub fn unroll_chart() {
  write_up()
  record_route(@geese.is_flying_back(), 0)
  @is_chart_open = true
}

pub fn roll_up_chart() { @is_chart_open = false }

pub fn toggle_hovering() { @is_hovering = not @is_hovering }

// The land follows the hand, so the geese go the other way.
pub fn drag(pixels: Vector) {
  @geese.drag(pixels / -F64(@screen.scale))
  look()
  record_route(false, usual_slack)
}

pub fn fling(pixels_a_second: Vector) { @geese.fling(pixels_a_second / -F64(@screen.scale)) }

// Asks about the place, or turns the geese toward it if he can't see all of it.
pub fn tap_mark(marked: Place) {
  place = in_full(@country.seed, marked)
  if @in_view.covers(place.bounds) {
    ask_about(place)
  } else {
    @geese.steer(middle_of(place.bounds.middle()) - @geese.position)
  }
}

// Asks about a place that's near this bit of ground, or else turns the geese that way.
pub fn tap(pixel: Vector) {
  point = @screen.point_at(@geese.position, pixel)

  // An older book may name a place that the survey doesn't find.
  marked = @country.places + @named.map(entry => in_full(@country.seed, entry.place))
  near =
    marked.filter(place => @in_view.covers(place.bounds) and distance(place, point) <= tap_reach)
  match near.min_by(place => distance(place, point)) {
    some(place) => ask_about(place)
    none => @geese.steer(point - @geese.position)
  }
}

fn distance(place: Place, point: Vector) -> F64 { (middle_of(place.spot) - point).length() }
