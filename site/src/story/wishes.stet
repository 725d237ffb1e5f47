// What the turtle begs to see next.
import ../landforms/place { Kind, Place }
import ./travelogue { Entry }

pub type Wish = sight(kind: Kind) | to_beat(holder: Entry)

// He wants a kind that he has never seen. Once he has seen them all, he wants a new record for the
// kind that he has gone longest without.
pub fn wish_of(log: [Entry]) -> Wish {
  // He only ever begs for something new.
  claim every entry in log { not result.is_granted_by(entry.place) }
  claim match result {
    :sight(kind) => every entry in log { entry.place.kind != kind }
    :to_beat(holder) => log.has(holder) and every entry in log {
      entry.place.kind != holder.place.kind or entry.place.size <= holder.place.size
    }
  }

  kind = Kind.all.min_by(candidate => last_seen(log, candidate)) else panic("there are kinds")
  if record_holder(log, kind) is some(holder) { :to_beat(holder) } else { :sight(kind) }
}

// The position of the latest entry of this kind, or -1 if there's none.
pub fn last_seen(log: [Entry], kind: Kind) -> Int {
  log.find_last_where(entry => entry.place.kind == kind) else -1
}

pub fn Wish.is_granted_by(self, place: Place) -> Bool {
  match self {
    :sight(kind) => place.kind == kind
    :to_beat(holder) => place.kind == holder.place.kind and place.size > holder.place.size
  }
}

// The greatest of its kind. A record stays with the earlier place until it's beaten outright.
pub fn record_holder(log: [Entry], kind: Kind) -> Entry? {
  claim match result {
    none => every entry in log { entry.place.kind != kind }
    some(holder) => log.has(holder) and holder.place.kind == kind and every entry in log {
      entry.place.kind != kind or entry.place.size <= holder.place.size
    }
  }

  log.filter(entry => entry.place.kind == kind).max_by(entry => entry.place.size)
}
