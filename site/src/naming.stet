// The name that the player has given him, which only this window knows of until he uses it.
import ./book
import ./landforms/place { Kind, Place }
import ./pointer
import ./story/gifts { Gift, accept }
import ./story/travelogue { Sighting }

pub var is_box_open = false

var given: Gift? = none

// The place that he last meant it for.
var meant_for: Place? = none

// This goes by the book, since another window may have named that place first.
pub live unused: Gift? = if @given is some(gift) and not is_used(gift) { gift } else { none }

// Another window may also have put the name on some other place.
pub live waiting: Gift? = if @unused is some(gift)
    and book.travelogue.name_like(gift.name) is none {
  gift
} else {
  none
}

fn is_used(gift: Gift) -> Bool {
  book.travelogue.entries.any(entry => entry.name == gift.name and entry.place == @meant_for)
}

pub fn open_box() {
  pointer.let_go()
  @is_box_open = true
}

pub fn close_box() { @is_box_open = false }

// If he refuses the name, nothing changes.
pub fn give(typed: Str, kind: Kind) {
  @given = accept(typed, kind, book.travelogue)
  @meant_for = none
  close_box()
}

pub fn drop() { @given = none }

// Puts the waiting name with each of the sightings that he's about to write down.
pub fn offer(sightings: [Sighting]) -> List<Sighting> {
  gift = @waiting else return sightings
  if sightings.first_where(sighting => gift.is_for(sighting)) is some(sighting) {
    @meant_for = sighting.place
  }

  sightings.map(sighting => Sighting { ..sighting, gift })
}
