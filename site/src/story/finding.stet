// Finds entries in the book. It gives only their positions, so it can't change what they say.
import unicode
import ../landforms/place { Kind }
import ./travelogue { Entry }

pub table Order | label: Str {
  newest        | "Newest first"
  greatest      | "Greatest first"
}

// Sizes are compared only within a kind, so `order` counts only when there's one.
pub data Search { text: Text = "", kind: Kind? = none, order: Order = :newest }

pub fn Search.is_blank(self) -> Bool { unicode.trim(@text).is_empty() and @kind is none }

spec fn is_match(search: Search, entry: Entry) -> Bool {
  part = plain(unicode.trim(search.text))
  (search.kind is none or search.kind == entry.place.kind)
    and (part.is_empty() or plain(entry.name).contains(part))
}

spec fn comes_before(search: Search, log: [Entry], first: Int, second: Int) -> Bool {
  if search.kind is none or search.order == :newest { return first > second }
  log[first].place.size > log[second].place.size
    or (log[first].place.size == log[second].place.size and first < second)
}

// The position of each match in the log, in the order that they're listed.
pub fn Search.results(self, log: [Entry]) -> List<Int> {
  claim every index: Int {
    result.has(index) == (0 <= index < log.size and is_match(self, log[index]))
  }

  claim every later in 0..result.size {
    every earlier in 0..later { comes_before(self, log, result[earlier], result[later]) }
  }

  // No entry is listed twice, and none is hidden unless something is being looked for.
  claim result.all_distinct(index => index)
  claim if @is_blank() { result.size == log.size }

  part = plain(unicode.trim(@text))
  var found = List<Int>()
  for index, entry in log {
    invariant every other: Int {
      found.has(other) == (0 <= other < index and is_match(self, log[other]))
    }

    invariant if @is_blank() { found.size == index }
    invariant every later in 0..found.size {
      every earlier in 0..later { found[earlier] < found[later] }
    }

    if @kind is some(kind) and entry.place.kind != kind { continue }
    if part.is_empty() or plain(entry.name).contains(part) { found.push(index) }
  }

  if @kind is none or @order == :newest { return found.reversed() }
  found.sorted_by(index => (-log[index].place.size, index))
}

fn plain(text: Str) -> Text { unicode.fold_simple(text).replace("’", "'") }

pub fn tally(found: Int, total: Int) -> Text {
  if found == 0 { return "Nothing matches" }
  "{found.with_commas()} of {total.with_noun("place", "places")}"
}
