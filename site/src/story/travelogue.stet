// Every place that the turtle has named in one country. A Travelogue is called a book for short. A
// log is just a list of entries, which may be all of a book's or only the first so many.
import json { Json }
import ../land/grid { Area, Cell }
import ../land/terrain { Seed }
import ../landforms/place { Kind, Place }
import ./gifts { Gift }
import ./names { are_alike }

// `view` is what he could see when he saw the place. A glimpse is a place that went by before he
// could talk about it. `gift` is the name that was waiting when he came to write it down, which may
// not be for this place.
pub data Sighting { place: Place, view: Area, is_glimpse: Bool = false, gift: Gift? = none }

pub data Entry { place: Place, name: Text, view: Area, is_glimpse: Bool = false }
Entry is Json

pub type Travelogue { pub readonly seed: Seed, pub readonly entries: List<Entry> }
  // Every place was wholly in view when it was written down.
  claim every entry in @entries { entry.view.covers(entry.place.bounds) }
  // No place has two names, and no two places share one.
  claim @entries.all_distinct(identity)
  claim @entries.all_distinct(entry => entry.name)

pub data Saved { seed: Seed, entries: List<Entry> }
Saved is Json

// What's saved may have been damaged, so the claims are tested as it's read, in a single pass.
pub Travelogue is StandIn {
  fn stand_in(self) -> Saved { Saved { seed: @seed, entries: @entries } }

  fn from_stand_in(take saved: Saved) -> Travelogue? {
    // A sound book is never refused, which would lose it, and it comes back just as it was written.
    spec written = (old saved).entries
    claim if written.all_distinct(identity)
        and written.all_distinct(entry => entry.name)
        and every entry in written { entry.view.covers(entry.place.bounds) } {
      result is some(book) and book.seed == (old saved).seed and book.entries == written
    }

    var places = Set<(Kind, Cell)>(), taken = Set<Text>()
    for index, entry in saved.entries {
      spec done = saved.entries[..index]

      invariant every seen in done { places.has(identity(seen)) and taken.has(seen.name) }
      invariant every place in places {
        any seen in done { identity(seen) == place }
      }

      invariant every name in taken {
        any seen in done { seen.name == name }
      }

      if not places.add(identity(entry)) or not taken.add(entry.name) { return none }
    }

    if not saved.entries.all(entry => entry.view.covers(entry.place.bounds)) { return none }
    Travelogue { seed: saved.seed, entries: saved.entries }
  }
}

fn identity(entry: Entry) -> (Kind, Cell) { (entry.place.kind, entry.place.anchor) }

pub fn Travelogue.new(seed: Seed) -> Travelogue { Travelogue { seed, entries: [] } }

pub fn Travelogue.find(self, place: Place) -> Int? {
  @entries.find_where(entry => entry.place.is_same(place))
}

// The name in the book that could be taken for this one.
pub fn Travelogue.name_like(self, name: Str) -> Text? {
  @entries.first_where(entry => are_alike(entry.name, name))?.name
}

// The sightings of places that aren't in the book.
pub fn Travelogue.lacking(self, sightings: [Sighting]) -> List<Sighting> {
  claim every sighting: Sighting {
    result.has(sighting)
      == (sightings.has(sighting)
        and every entry in @entries { not entry.place.is_same(sighting.place) })
  }

  known = Set.of(@entries.map(identity))
  sightings.filter(sighting => not known.has((sighting.place.kind, sighting.place.anchor)))
}

// Names the place and writes it down, unless it's out of view or has a name already.
pub fn Travelogue.record(edit self, sighting: Sighting) {
  spec is_new = every entry in old @entries { not entry.place.is_same(sighting.place) }
  claim if is_new and sighting.view.covers(sighting.place.bounds) {
    @entries.size == old @entries.size + 1
      and @entries.last() is some(added)
      and added.place == sighting.place
      and added.view == sighting.view
      and added.is_glimpse == sighting.is_glimpse
  } else {
    @entries.size == old @entries.size
  }

  // A place keeps its name, since what's written is never changed.
  claim @seed == old @seed and @entries[..old @entries.size] == old @entries

  // A given name goes to a place of its kind that he names aloud, and to no other.
  claim if sighting.gift is some(gift) and @entries.size > old @entries.size {
    (@entries[old @entries.size].name == gift.name)
      == (sighting.place.kind == gift.kind
        and not sighting.is_glimpse
        and every entry in old @entries { not are_alike(entry.name, gift.name) })
  }

  // Whoever chose the name, it can't be taken for an earlier one.
  claim if @entries.size > old @entries.size {
    every entry in old @entries { not are_alike(entry.name, @entries[old @entries.size].name) }
  }

  Sighting { place, view, is_glimpse, .. } = sighting
  if @find(place) is not none or not view.covers(place.bounds) { return }
  name = match sighting.gift {
    some(gift) if gift.is_for(sighting) and @name_like(gift.name) is none => gift.name
    else => @unused_name(names.suggest(@seed, place), reserved: sighting.gift?.name)
  }

  @entries.push(Entry { place, name, view, is_glimpse })
}

// Adds the places that only another copy of the book has.
pub fn Travelogue.take_in(edit self, other: Travelogue) {
  claim @seed == old @seed and @entries.starts_with(old @entries)
  claim every entry in other.entries { @find(entry.place) is not none }
  claim if (old @entries).starts_with(other.entries) { @entries == old @entries }

  // Each comes just as it was written, since its name may be a given one, unless that's taken.
  claim every entry in other.entries {
    (old self).find(entry.place) is not none or @has_kept(entry)
  }

  if @entries.starts_with(other.entries) { return }
  known = Set.of(@entries.map(identity))
  for index, entry in other.entries {
    invariant every done in other.entries[..index] {
      any kept in @entries { kept.place.is_same(done.place) }
    }

    invariant every done in other.entries[..index] { known.has(identity(done)) or @has_kept(done) }
    invariant every kept in @entries {
      known.has(identity(kept)) or any done in other.entries[..index] { done.place == kept.place }
    }

    if known.has(identity(entry)) { continue }
    name = if @name_like(entry.name) is none {
      entry.name
    } else {
      @unused_name(names.suggest(@seed, entry.place))
    }

    @entries.push(Entry { ..entry, name })
  }
}

spec fn Travelogue.has_kept(self, entry: Entry) -> Bool {
  any kept in @entries {
    kept == entry or (not kept.place.is_same(entry.place) and are_alike(kept.name, entry.name))
  }
}

// The country is endless and his vocabulary isn't, so in the end he has to number them.
fn Travelogue.unused_name(self, suggestions: [Text], reserved: Text? = none) -> Text {
  claim every entry in @entries { entry.name != result and not are_alike(entry.name, result) }
  claim reserved != result

  var number = 1
  loop {
    for suggestion in suggestions {
      name = if number == 1 { suggestion } else { "{suggestion} No. {number}" }
      if reserved is some(waiting) and are_alike(waiting, name) { continue }
      if @name_like(name) is none { return name }
    }

    number += 1
  }
}
