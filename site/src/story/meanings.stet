// What the turtle's sentences assert. These are only for claims, and so they're kept apart from the
// code that makes the sentences.
import ../landforms/place { Kind, Place }
import ./standing { Standing, is_true }
import ./travelogue { Entry }

spec fn figure(kind: Kind, size: Int) -> [u8] {
  decimal_with_commas(size) + "\u{a0}" + kind.measure.unit
}

pub spec fn nth(rank: Int) -> [u8] {
  opaque

  last = if rank % 100 / 10 == 1 { 0 } else { rank % 10 }
  signed_decimal(rank)
    + if last == 1 { "st" } else if last == 2 { "nd" } else if last == 3 { "rd" } else { "th" }
}

// The words that assert this standing.
pub spec fn wording(standing: Standing, place: Place) -> [u8] {
  opaque

  (kind, measure) = (place.kind, place.kind.measure)
  match standing {
    :only => "the only {kind.noun} I have met".bytes
    :greatest(other) => "the {measure.most} {kind.noun} so far, beating {other.name} by ".bytes
      + figure(kind, place.size - other.place.size)
    :least(other) => "the {measure.least} {kind.noun} so far, ".bytes
      + figure(kind, other.place.size - place.size)
      + " {measure.less} than {other.name}"
    :tied(other) => "an exact match for {other.name}".bytes
    :ranked(rank, other) => "my ".bytes
      + nth(rank)
      + " {measure.most} {kind.noun}, "
      + figure(kind, other.place.size - place.size)
      + " short of {other.name}"
  }
}

pub spec fn is_true_verdict(words: [u8], place: Place, log: [Entry]) -> Bool {
  opaque

  any standing: Standing {
    is_true(standing, place, log) and words == wording(standing, place)
  }
}

pub spec fn is_true_comparison(words: [u8], place: Place, log: [Entry]) -> Bool {
  opaque

  any verdict: Text {
    is_true_verdict(verdict, place, log)
      and words == "At ".bytes + figure(place.kind, place.size) + " it is {verdict}."
  }
}

pub spec fn has_true_comparison(words: [u8], place: Place, log: [Entry]) -> Bool {
  opaque

  any sentence: Text {
    is_true_comparison(sentence, place, log) and words.contains(sentence)
  }
}

pub spec fn is_true_record(words: [u8], kind: Kind, log: [Entry]) -> Bool {
  any best in log {
    best.place.kind == kind
      and words
        == "★ None is {kind.measure.more} than {best.name}, at ".bytes
          + figure(kind, best.place.size)
          + "."
      and every other in log {
        other.place.kind != kind or other.place.size <= best.place.size
      }
  }
}

// He begs for a kind that the log doesn't have, or for one that beats all that it has.
pub spec fn is_true_plea(words: [u8], log: [Entry]) -> Bool {
  opaque

  (any kind: Kind {
    words.starts_with("My book still hasn’t {kind.article} {kind.noun} in it.")
      and every entry in log { entry.place.kind != kind }
  })
    or any best in log {
      kind = best.place.kind
      words.starts_with(
        "Please find me {kind.article} {kind.noun} {kind.measure.more} than ".bytes
          + figure(kind, best.place.size)
          + "."
      )
        and every other in log {
          other.place.kind != kind or other.place.size <= best.place.size
        }
    }
}
