// Decides what the turtle talks about, and for how long.
import ../land/grid { Area, Cell }
import ../landforms/place { Place }
import ./standing { standing_of }
import ./travelogue { Entry, Sighting }
import ./wishes { last_seen, wish_of }

pub type Topic =
  | greeting
  | discovery(place: Place)
  | reunion(place: Place)
  | plea
  | craning(toward: Cell)
  | cut_off
  | turning_back

pub fn Topic.subject(self) -> Place? {
  match self {
    :discovery(place) | :reunion(place) => place
    :greeting | :plea | :craning(_) | :cut_off | :turning_back => none
  }
}

// How many seconds he needs before he'll move on by himself.
table seconds_for(topic: Topic) -> F64 {
  :greeting     => 5.0
  :discovery(_) => 8.0
  :reunion(_)   => 5.0
  :plea         => 4.0
  :cut_off      => 1.0
  :turning_back => 1.0
  :craning(_)   => 3.0
}

const seconds_between_pleas = 8.0
const places_between_pleas = 4

// He greets a place again only after he has been this many cells out of sight of it.
const absence = 24

pub type Narrator {
  pub readonly view: Area,
  pub readonly topic: Topic = :greeting,
  pub readonly turn: Int = 0,
  seconds: F64 = 0.0,
  places_since_plea: Int = 0,
  mentioned: List<Place> = [],
  glimpses: List<Sighting> = [],
}
  // He is never talking about a place unless all of it is in view.
  claim if @topic.subject() is some(place) { @view.covers(place.bounds) }

pub fn Narrator.new(view: Area) -> Narrator { Narrator { view } }

// Moves his view, which cuts him off if his subject slides out of it.
pub fn Narrator.look(edit self, view: Area) {
  claim @view == view

  if @topic.subject() is some(place) and not view.covers(place.bounds) { @take_up(:cut_off) }
  @view = view
  @mentioned.retain(place => view.grown(absence).has(place.spot))
}

// He takes in everything that comes wholly into view, even while he's talking.
pub fn Narrator.notice(edit self, nearby: [Place]) {
  claim every place in nearby {
    if @view.covers(place.bounds) {
      any glimpse in @glimpses { glimpse.place == place }
    }
  }

  claim every glimpse in @glimpses {
    (old @glimpses).has(glimpse) or (nearby.has(glimpse.place) and glimpse.view == @view)
  }

  for place in nearby {
    if @view.covers(place.bounds) and not @glimpses.any(glimpse => glimpse.place == place) {
      @glimpses.push(Sighting { place, view: @view, is_glimpse: true })
    }
  }
}

// He takes in places that were in view before the survey had found them.
pub fn Narrator.recall(edit self, late: [Sighting]) {
  claim @glimpses == old @glimpses + late and @view == old @view

  @glimpses.extend(late)
}

// Hands over what he has noticed and since left behind, to be written down.
pub fn Narrator.take_passed(edit self) -> List<Sighting> {
  claim every glimpse in old @glimpses { result.has(glimpse) or @glimpses.has(glimpse) }
  claim every glimpse in result { (old @glimpses).has(glimpse) }
  claim every glimpse in @glimpses { @view.has(glimpse.place.spot) }

  passed = @glimpses.filter(glimpse => not @view.has(glimpse.place.spot))
  @glimpses = @glimpses.filter(glimpse => @view.has(glimpse.place.spot))
  passed
}

// Starts on a topic at once, unless it's about a place that he can't see.
pub fn Narrator.take_up(edit self, topic: Topic) {
  spec is_allowed = if topic.subject() is some(place) {
    (old @view).covers(place.bounds)
  } else {
    true
  }

  claim @view == old @view and @topic == if is_allowed { topic } else { old @topic }

  if topic.subject() is some(place) {
    if not @view.covers(place.bounds) { return }
    if not @mentioned.has(place) { @mentioned.push(place) }
    @places_since_plea += 1
  }

  if topic == :plea { @places_since_plea = 0 }
  @topic = topic
  @turn += 1
  @seconds = 0.0
}

// Lets time pass. `ahead` is the view that he'll have in a moment, so that he doesn't start on a
// place that's about to leave it.
pub fn Narrator.carry_on(edit self, seconds: F64, nearby: [Place], ahead: Area, log: [Entry]) {
  // He only brings up a place that the survey has found.
  claim if @topic != old @topic and @topic.subject() is some(place) { nearby.has(place) }

  @seconds += seconds
  if @seconds < seconds_for(@topic) { return }

  visible = nearby.filter(place => @view.covers(place.bounds) and ahead.covers(place.bounds))
  topic = @choose(visible.filter(place => not @mentioned.has(place)), ahead, log)
  if topic != :plea or @topic is not :plea | :craning(_) { return @take_up(topic) }
  if @seconds >= seconds_between_pleas { @take_up(@next_plea(nearby, log)) }
}

// He won't speak of a place that's only partly in view, but he may ask to be moved that way.
fn Narrator.next_plea(self, nearby: [Place], log: [Entry]) -> Topic {
  if @topic != :plea { return :plea }

  half_seen = nearby.filter(place => @view.has(place.spot) and not @view.covers(place.bounds))
  tempting =
    half_seen.first_where(place => topic_for(place, log) is :discovery(_)) else return :plea
  :craning(@view.move_to_cover(tempting.bounds))
}

fn Narrator.choose(self, places: [Place], ahead: Area, log: [Entry]) -> Topic {
  best = places.max_by(place => priority(place, ahead, log)) else return :plea
  is_routine = interest_in(best, log) is :familiar | :new
  if is_routine and @places_since_plea >= places_between_pleas {
    :plea
  } else {
    topic_for(best, log)
  }
}

pub fn topic_for(place: Place, log: [Entry]) -> Topic {
  if log.any(entry => entry.place.is_same(place)) { :reunion(place) } else { :discovery(place) }
}

// Among places that interest him equally, he likes a change of kind. If several kinds are new to
// him he hurries to the one that will soon be out of sight, and otherwise he starts with the
// biggest.
fn priority(place: Place, ahead: Area, log: [Entry]) -> (Int, Int, Int) {
  interest = interest_in(place, log)
  offset = place.spot.moved(ahead.middle(), -1)
  urgency = if interest == :first_of_kind { offset.x.abs() + offset.y.abs() } else { place.size }
  (Int(interest), -last_seen(log, place.kind), urgency)
}

// From the dullest to the most exciting.
type Interest = familiar | new | record | first_of_kind | wished_for

fn interest_in(place: Place, log: [Entry]) -> Interest {
  if topic_for(place, log) is :reunion(_) { return :familiar }
  if wish_of(log).is_granted_by(place) { return :wished_for }

  match standing_of(place, log) {
    :only => :first_of_kind
    :greatest(_) => :record
    :least(_) | :tied(_) | :ranked(_, _) => :new
  }
}
