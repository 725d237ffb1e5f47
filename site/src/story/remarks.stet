// Puts the turtle's topics into words. Each figure is read from the log, and each comparison is a
// `Standing`.
import ../land/grid { Cell }
import ../landforms/place { Kind, Place }
import ./meanings {
  has_true_comparison, is_true_comparison, is_true_plea, is_true_record, is_true_verdict, nth,
}
import ./narrator { Topic }
import ./patter { nth_line }
import ./standing { is_greatest, is_least, standing_of }
import ./travelogue { Entry, Travelogue }
import ./wishes { Wish, record_holder, wish_of }

pub type Mood = content | thrilled | wistful | cross

pub data Remark { headline: Text, words: Text, mood: Mood = :content }

// What he's saying now. It's worked out from the book as it stands, so it can't go stale.
pub fn speech(topic: Topic, turn: Int, book: Travelogue) -> Remark {
  // He calls a place by its name in the book, and compares it with every other entry.
  claim every entry in book.entries {
    if topic.subject() is some(place) and entry.place.is_same(place) {
      result.headline == entry.name and has_true_comparison(result.words, entry.place, book.entries)
    }
  }

  claim if topic == :plea { is_true_plea(result.words, book.entries) }

  match topic {
    :greeting => greeting(book.entries.size)
    :discovery(place) => discovery(entry_for(place, book) else return lost_thread, book.entries)
    :reunion(place) => reunion(entry_for(place, book) else return lost_thread, book.entries, turn)
    :plea => plea(book.entries, turn)
    :craning(toward) => Remark {
      headline: "A little {compass_point(toward)}, geese?",
      words: "I never pronounce on anything until I have seen all of it, and my neck only stretches so far.",
      mood: :wistful,
    }
    :turning_back => Remark {
      headline: "About turn, geese!",
      words: "I remember the way perfectly. I remember everything perfectly.",
    }
    :cut_off => Remark { headline: nth_line(patter.protests, turn), words: "", mood: :cross }
  }
}

pub const over_the_chart = Remark {
  headline: "Ah, my chart!",
  words: "I drew it myself, with the pen in my mouth. The blank parts are where you haven’t taken me yet.",
}

// The words of an entry, which compare it with all that came before.
pub fn as_written(log: [Entry], index: Int) -> Text {
  require 0 <= index < log.size
  claim has_true_comparison(result, log[index].place, log[..=index])

  (entry, so_far) = (log[index], log[..=index])
  if entry.is_glimpse {
    "Noted in passing. {comparison(entry.place, so_far)}"
  } else {
    discovery(entry, so_far).words
  }
}

pub fn caption(entry: Entry, index: Int) -> Text {
  "No. {index + 1} · {entry.place.kind.noun} · {entry.place.amount()}"
}

// An old entry may boast of a record, so this says what has become of it.
pub fn postscript(log: [Entry], index: Int) -> Text? {
  require 0 <= index < log.size
  spec subject = log[index].place
  spec has_fallen = (is_greatest(subject, log[..=index]) and not is_greatest(subject, log))
    or (is_least(subject, log[..=index]) and not is_least(subject, log))
  claim if is_greatest(subject, log) {
    result is some(note)
      and note == "★ The {subject.kind.measure.most} {subject.kind.noun} in the book."
  } else if has_fallen {
    result is some(note) and any now: Text {
      is_true_verdict(now, subject, log) and note == "P.S. No longer! It is now {now}."
    }
  } else {
    result is none
  }

  place = log[index].place
  (noun, measure) = (place.kind.noun, place.kind.measure)
  match (standing_of(place, log[..=index]), standing_of(place, log)) {
    (:only | :greatest(_), :greatest(_)) => "★ The {measure.most} {noun} in the book."
    (:least(_), :least(_)) => none
    (:greatest(_) | :least(_), _) => "P.S. No longer! It is now {verdict(place, log)}."
    else => none
  }
}

// The field guide's line about a kind's record.
pub fn record_note(log: [Entry], kind: Kind) -> Text? {
  claim match result {
    some(note) => is_true_record(note, kind, log)
    none => every entry in log { entry.place.kind != kind }
  }

  best = try record_holder(log, kind)
  "★ None is {kind.measure.more} than {best.name}, at {best.place.amount()}."
}

// A place is written down before it's spoken of, but another tab can throw the book away.
const lost_thread = Remark { headline: "Now, where was I?", words: "" }

fn entry_for(place: Place, book: Travelogue) -> Entry? { book.entries[try book.find(place)] }

fn greeting(entry_count: Int) -> Remark {
  if entry_count > 0 {
    return Remark {
      headline: "Ah, there you are.",
      words: "I have named {entry_count.with_noun("place", "places")} so far, and forgotten nothing. Onward, geese!",
    }
  }

  Remark {
    headline: "We’re off!",
    words: "In the fable I bite the stick, speak, and fall. So this time I have brought a sling. You drag the land about, and I shall describe it.",
    mood: :thrilled,
  }
}

fn discovery(entry: Entry, log: [Entry]) -> Remark {
  claim result.headline == entry.name and has_true_comparison(result.words, entry.place, log)

  place = entry.place
  others = log.filter(other => not other.place.is_same(place))
  is_wish = wish_of(others).is_granted_by(place)
  sighted = "{place.kind.one()}, {bearing(place.spot.moved(entry.view.middle(), -1))}"
  opening = match others.size % 4 {
    _ if is_wish => "Just what I wished for: {sighted}! I name it {entry.name}."
    0 => "Look, {sighted}! I name it {entry.name}."
    1 => "Now that is {sighted}. It shall be {entry.name}."
    2 => "I spy {sighted}. Put it down as {entry.name}."
    else => "Geese, {sighted}! Obviously it is called {entry.name}."
  }

  aside = nth_line(patter.asides(place.kind), others.count(other => other.place.kind == place.kind))
  is_thrilling = standing_of(place, log) is :only | :greatest(_)
  Remark {
    headline: entry.name,
    words: "{opening} {comparison(place, log)} {aside}",
    mood: if is_thrilling { :thrilled } else { :content },
  }
}

fn reunion(entry: Entry, log: [Entry], turn: Int) -> Remark {
  claim result.headline == entry.name and has_true_comparison(result.words, entry.place, log)

  welcome = if entry.is_glimpse {
    "{entry.name}, which first went by in such a rush"
  } else {
    "dear old {entry.name} again"
  }

  asides = if entry.is_glimpse { patter.asides(entry.place.kind) } else { patter.greetings }
  words = "There is {welcome}! {comparison(entry.place, log)} {nth_line(asides, turn)}"
  Remark { headline: entry.name, words }
}

fn comparison(place: Place, log: [Entry]) -> Text {
  claim is_true_comparison(result, place, log)

  "At {place.amount()} it is {verdict(place, log)}."
}

fn verdict(place: Place, log: [Entry]) -> Text {
  claim is_true_verdict(result, place, log)

  (noun, measure) = (place.kind.noun, place.kind.measure)
  match standing_of(place, log) {
    :only => "the only {noun} I have met"
    :greatest(runner_up) =>
      "the {measure.most} {noun} so far, beating {runner_up.name} by {gap(place, runner_up)}"
    :least(above) =>
      "the {measure.least} {noun} so far, {gap(place, above)} {measure.less} than {above.name}"
    :tied(twin) => "an exact match for {twin.name}"
    :ranked(rank, above) =>
      "my {ordinal(rank)} {measure.most} {noun}, {gap(place, above)} short of {above.name}"
  }
}

fn gap(place: Place, other: Entry) -> Text {
  place.kind.measure.amount((place.size - other.place.size).abs())
}

fn plea(log: [Entry], turn: Int) -> Remark {
  claim is_true_plea(result.words, log)

  wish = wish_of(log)
  words = match wish {
    :sight(kind) =>
      "My book still hasn’t {kind.one()} in it. Please may we find one? {patter.longings(kind)}"
    :to_beat(holder) => "Please find me {request(wish)}. {patter.longings(holder.place.kind)}"
  }

  Remark { headline: nth_line(patter.grumbles, turn), words, mood: :wistful }
}

pub fn request(wish: Wish) -> Text {
  match wish {
    :sight(kind) => kind.one()
    :to_beat(holder) =>
      "{holder.place.kind.one()} {holder.place.kind.measure.more} than {holder.place.amount()}"
  }
}

fn bearing(from_geese: Cell) -> Text {
  if max(from_geese.x.abs(), from_geese.y.abs()) <= 4 { return "right below us" }
  compass_point(from_geese)
}

// The nearest of the eight points of the compass.
fn compass_point(toward: Cell) -> Text {
  (east, south) = (toward.x, toward.y)

  // Five twelfths is very nearly the tangent of a sixteenth of a turn.
  north_south = if 12 * south.abs() < 5 * east.abs() {
    ""
  } else if south < 0 {
    "north"
  } else {
    "south"
  }

  east_west = if 12 * east.abs() < 5 * south.abs() {
    ""
  } else if east < 0 {
    "west"
  } else {
    "east"
  }

  "to the {north_south}{east_west}"
}

fn ordinal(number: Int) -> Text {
  claim result == nth(number)

  match number % 10 {
    _ if number % 100 is 11..=13 => "{number}th"
    1 => "{number}st"
    2 => "{number}nd"
    3 => "{number}rd"
    else => "{number}th"
  }
}
