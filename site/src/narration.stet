// What the turtle sees and says, and when he writes it in the book.
import ./book
import ./charting
import ./journey
import ./land/grid { Area, Cell }
import ./landforms/place { Place }
import ./naming
import ./story/narrator { Narrator, topic_for }
import ./story/travelogue { Sighting }
import ./surveying

// His first view comes from layout.stet, as the page starts.
pub var turtle = Narrator(Area.around(Cell { x: 0, y: 0 }, 0))

// Whatever moves the geese or resizes the map has to have him look.
tested claim @turtle.view == journey.in_view

pub fn begin_again() { @turtle = Narrator(journey.in_view) }

// On the way back to a place, he notices only what the survey finds in time.
pub fn look() {
  @turtle.look(journey.in_view)
  if not book.is_open or charting.is_open { return }
  @turtle.notice(surveying.country.places)
  if not journey.geese.is_flying_back() { surveying.keep_view() }
}

pub fn recall(late: [Sighting]) { @turtle.recall(late) }

// Lets him talk for this long. `ahead` is the view that he'll have in a moment.
pub fn carry_on(seconds: F64, ahead: Area) {
  turn = @turtle.turn
  @turtle.carry_on(seconds, surveying.country.places, ahead, book.travelogue.entries)
  if @turtle.turn != turn { write_up() }
}

pub fn ask_about(place: Place) {
  if @turtle.topic.subject() == place { return }
  @turtle.take_up(topic_for(place, book.travelogue.entries))
  write_up()
}

pub fn turn_back() { @turtle.take_up(:turning_back) }

// He writes as he starts a remark, so that its comparison doesn't change while it's being
// read. What has gone by is written first, and so is part of that comparison.
pub fn write_up() {
  var sightings = @turtle.take_passed()
  if @turtle.topic is :discovery(place) { sightings.push(Sighting { place, view: @turtle.view }) }
  book.record(surveying.country.seed, naming.offer(sightings))
}

// Otherwise whatever has gone by since his last remark would be forgotten. A browser may end a
// hidden tab with no further warning.
task write_up_on_leaving {
  loop {
    await Window.wait_for(["visibilitychange", "pagehide"])
    write_up()
  }
}
