// A name that the player gives him, for the next place of one kind.
import unicode
import ../landforms/place { Kind }
import ./names { are_alike, shows }
import ./travelogue { Sighting, Travelogue }

const most_characters = 40

// No real character has more parts than this, but accents can be piled on a letter without end.
const most_parts = 10

pub data Gift { kind: Kind, name: Text }

pub fn Gift.is_for(self, sighting: Sighting) -> Bool {
  sighting.place.kind == @kind and not sighting.is_glimpse
}

pub type Refusal = empty | too_long | taken(name: Text)

pub fn Refusal.reason(self) -> Text {
  match self {
    :empty => "A name can’t be empty."
    :too_long => "A name can’t be over {most_characters} characters."
    :taken(name) => "The book already has a place called {name}."
  }
}

pub fn accept(typed: Str, kind: Kind, book: Travelogue) -> Gift {
  spec wanted = tidy(typed)
  claim succeeds
    == (not wanted.is_empty()
      and wanted.char_count() <= 400
      and unicode.grapheme_count(wanted) <= 40
      and every entry in book.entries { not are_alike(entry.name, wanted) })
  claim if succeeds { result.kind == kind and result.name == wanted }

  // He never promises a name that another place has.
  claim if succeeds {
    every entry in book.entries { entry.name != result.name }
  }

  name = tidy(typed)
  if name.is_empty() { fail Refusal.empty }
  if name.char_count() > most_characters * most_parts
      or unicode.grapheme_count(name) > most_characters {
    fail Refusal.too_long
  }

  if book.name_like(name) is some(other) { fail Refusal.taken(other) }
  Gift { kind, name }
}

fn tidy(typed: Str) -> Text {
  var kept = ""
  for c in typed.chars {
    if not forces_direction(c) { kept.push_char(c) }
  }

  unicode.words(kept).filter(word => word.chars.any(shows)).join(" ")
}

// One of these would reach beyond the name, and could make "53 m" read as "m 35".
fn forces_direction(c: Char) -> Bool { c is '\u{202a}'..='\u{202e}' | '\u{2066}'..='\u{2069}' }
