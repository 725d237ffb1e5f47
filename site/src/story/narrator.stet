// Decides what the turtle talks about, and for how long.
import ../land/grid { Area }
import ../landforms/place { Place }
import ./standing { standing_of }
import ./travelogue { Entry, Sighting }
import ./wishes { wish_of }

pub type Topic =
  | greeting
  | discovery(place: Place)
  | reunion(place: Place)
  | plea
  | cut_off
  | turning_back

pub fn Topic.subject(self) -> Place? {
  match self {
    :discovery(place) | :reunion(place) => place
    :greeting | :plea | :cut_off | :turning_back => none
  }
}

// How many seconds he needs before he'll move on by himself.
table seconds_for(topic: Topic) -> F64 {
  :greeting     => 5.0
  :discovery(_) => 8.0
  :reunion(_)   => 5.0
  :plea         => 4.0
  :cut_off      => 1.0
  :turning_back => 1.0
}

const seconds_between_pleas = 10.0
const places_between_pleas = 4

// He greets a place again only after he has been this many cells out of sight of it.
const absence = 24

pub type Narrator {
  pub readonly view: Area,
  pub readonly topic: Topic = :greeting,
  pub readonly turn: Int = 0,
  seconds: F64 = 0.0,
  places_since_plea: Int = 0,
  mentioned: List<Place> = [],
  glimpses: List<Sighting> = [],
}
  // He is never talking about a place unless all of it is in view.
  claim if @topic.subject() is some(place) { @view.covers(place.bounds) }

pub fn Narrator.new(view: Area) -> Narrator { Narrator { view } }

// Moves his view, which cuts him off if his subject slides out of it.
pub fn Narrator.look(edit self, view: Area) {
  claim @view == view

  if @topic.subject() is some(place) and not view.covers(place.bounds) { @take_up(:cut_off) }
  @view = view
  @mentioned.retain(place => view.grown(absence).has(place.spot))
}

// He takes in everything that comes wholly into view, even while he's talking.
pub fn Narrator.notice(edit self, nearby: [Place]) {
  claim every place in nearby {
    if @view.covers(place.bounds) {
      any glimpse in @glimpses { glimpse.place == place }
    }
  }

  for place in nearby {
    if @view.covers(place.bounds) and not @glimpses.any(glimpse => glimpse.place == place) {
      @glimpses.push(Sighting { place, view: @view, is_glimpse: true })
    }
  }
}

// Hands over what he has noticed and since left behind, to be written down.
pub fn Narrator.take_passed(edit self) -> List<Sighting> {
  claim every glimpse in old @glimpses { result.has(glimpse) or @glimpses.has(glimpse) }

  passed = @glimpses.filter(glimpse => not @view.has(glimpse.place.spot))
  @glimpses = @glimpses.filter(glimpse => @view.has(glimpse.place.spot))
  passed
}

// Starts on a topic at once, unless it's about a place that he can't see.
pub fn Narrator.take_up(edit self, topic: Topic) {
  spec is_allowed = if topic.subject() is some(place) {
    (old @view).covers(place.bounds)
  } else {
    true
  }

  claim @view == old @view and @topic == if is_allowed { topic } else { old @topic }

  if topic.subject() is some(place) {
    if not @view.covers(place.bounds) { return }
    if not @mentioned.has(place) { @mentioned.push(place) }
    @places_since_plea += 1
  }

  if topic == :plea { @places_since_plea = 0 }
  @topic = topic
  @turn += 1
  @seconds = 0.0
}

// Lets time pass. `ahead` is the view that he'll have in a moment, so that he doesn't start on a
// place that's about to leave it.
pub fn Narrator.carry_on(edit self, seconds: F64, nearby: [Place], ahead: Area, log: [Entry]) {
  @seconds += seconds
  if @seconds < seconds_for(@topic) { return }

  visible = nearby.filter(place => @view.covers(place.bounds) and ahead.covers(place.bounds))
  topic = @choose(visible.filter(place => not @mentioned.has(place)), log)
  if topic == :plea and @topic == :plea and @seconds < seconds_between_pleas { return }
  @take_up(topic)
}

fn Narrator.choose(self, places: [Place], log: [Entry]) -> Topic {
  best = places.max_by(place => (Int(interest_in(place, log)), -last_seen(place, log), place.size))
    else return :plea
  is_routine = interest_in(best, log) is :familiar | :new
  if is_routine and @places_since_plea >= places_between_pleas {
    :plea
  } else {
    topic_for(best, log)
  }
}

pub fn topic_for(place: Place, log: [Entry]) -> Topic {
  if log.any(entry => entry.place.is_same(place)) { :reunion(place) } else { :discovery(place) }
}

// From the dullest to the most exciting.
type Interest = familiar | new | record | first_of_kind | wished_for

fn interest_in(place: Place, log: [Entry]) -> Interest {
  if topic_for(place, log) is :reunion(_) { return :familiar }
  if wish_of(log).is_granted_by(place) { return :wished_for }

  match standing_of(place, log) {
    :only => :first_of_kind
    :greatest(_) => :record
    :least(_) | :tied(_) | :ranked(_, _) => :new
  }
}

fn last_seen(place: Place, log: [Entry]) -> Int {
  log.find_last_where(entry => entry.place.kind == place.kind) else -1
}
