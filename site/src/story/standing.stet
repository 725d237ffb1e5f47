// How a place compares with the others of its kind. Every comparison that the turtle makes, such as
// "the largest so far", is one of these put into words.
import ../landforms/place { Place }
import ./travelogue { Entry }

pub type Standing =
  | only
  | greatest(runner_up: Entry)
  | least(next_above: Entry)
  | tied(twin: Entry)
  | ranked(rank: Int, next_above: Entry)

pub spec fn is_rival(entry: Entry, place: Place) -> Bool {
  entry.place.kind == place.kind and entry.place.anchor != place.anchor
}

pub spec fn has_rival(place: Place, log: [Entry]) -> Bool {
  any other in log { is_rival(other, place) }
}

pub spec fn is_greatest(place: Place, log: [Entry]) -> Bool {
  has_rival(place, log) and every other in log {
    if is_rival(other, place) { other.place.size < place.size }
  }
}

pub spec fn is_least(place: Place, log: [Entry]) -> Bool {
  has_rival(place, log) and every other in log {
    if is_rival(other, place) { other.place.size > place.size }
  }
}

// What each standing asserts about the whole log.
pub spec fn is_true(standing: Standing, place: Place, log: [Entry]) -> Bool {
  match standing {
    :only => every other in log { not is_rival(other, place) }
    :greatest(runner_up) => log.has(runner_up)
      and is_rival(runner_up, place)
      and runner_up.place.size < place.size
      and every other in log {
        if is_rival(other, place) { other.place.size <= runner_up.place.size }
      }
    :least(above) => log.has(above)
      and is_rival(above, place)
      and above.place.size > place.size
      and every other in log {
        if is_rival(other, place) { other.place.size >= above.place.size }
      }
    :tied(twin) => log.has(twin) and is_rival(twin, place) and twin.place.size == place.size
    :ranked(rank, above) => log.has(above)
      and is_rival(above, place)
      and above.place.size > place.size
      and rank == 1 + log.count(other => is_rival(other, place) and other.place.size > place.size)
      and every other in log {
        if is_rival(other, place) {
          other.place.size < place.size or other.place.size >= above.place.size
        }
      }
  }
}

pub fn standing_of(place: Place, log: [Entry]) -> Standing {
  claim is_true(result, place, log)

  // He never boasts of a record that anything in the log matches, and never misses a real one.
  claim (result is :only) == not has_rival(place, log)
  claim (result is :greatest(_)) == is_greatest(place, log)
  claim (result is :least(_)) == is_least(place, log)

  rivals = log.filter(entry => entry.place.kind == place.kind and not entry.place.is_same(place))
  if rivals.first_where(rival => rival.place.size == place.size) is some(twin) {
    return :tied(twin)
  }

  greater = rivals.filter(rival => rival.place.size > place.size)
  lesser = rivals.filter(rival => rival.place.size < place.size)
  match (greater.min_by(rival => rival.place.size), lesser.max_by(rival => rival.place.size)) {
    (none, none) => :only
    (none, some(runner_up)) => :greatest(runner_up)
    (some(above), none) => :least(above)
    (some(above), some(_)) => :ranked(greater.size + 1, above)
  }
}

// Two logs of the same places give the same standings and stars, whatever the names in them.
pub proof fn names_change_no_standing(place: Place, his: [Entry], mine: [Entry]) {
  require his.size == mine.size
  require every index in 0..his.size { his[index].place == mine[index].place }
  claim is_greatest(place, his) == is_greatest(place, mine)
  claim match (standing_of(place, his), standing_of(place, mine)) {
    (:only, :only) => true
    (:greatest(a), :greatest(b)) | (:least(a), :least(b)) | (:tied(a), :tied(b)) =>
      a.place.size == b.place.size
    (:ranked(his_rank, a), :ranked(my_rank, b)) =>
      his_rank == my_rank and a.place.size == b.place.size
    else => false
  }
}
