// Finds entries in the book. It gives only their positions, so it can't change what they say.
import unicode
import ../landforms/place { Kind }
import ./travelogue { Entry }

pub table Order | label: Str {
  newest        | "Newest first"
  greatest      | "Greatest first"
}

// Sizes are compared only within a kind, so `order` counts only when there's one.
pub data Search { text: Text = "", kind: Kind? = none, order: Order = :newest }

pub fn Search.is_blank(self) -> Bool { unicode.trim(@text).is_empty() and @kind is none }

// The position of each match in the log, in the order that they're listed.
pub fn Search.results(self, log: [Entry]) -> List<Int> {
  part = plain(unicode.trim(@text))
  var found = List<Int>()
  for index, entry in log {
    if @kind is some(kind) and entry.place.kind != kind { continue }
    if part.is_empty() or plain(entry.name).contains(part) { found.push(index) }
  }

  if @kind is none or @order == :newest { return found.reversed() }
  found.sorted_by(index => (-log[index].place.size, index))
}

fn plain(text: Str) -> Text { unicode.fold_simple(text).replace("’", "'") }

pub fn tally(found: Int, total: Int) -> Text {
  if found == 0 { return "Nothing matches" }
  "{found.with_commas()} of {total.with_noun("place", "places")}"
}
