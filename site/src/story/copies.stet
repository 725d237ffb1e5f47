// Decides what the book is, from the copies of it that the browser has. A crash can leave any of
// them behind the others, or leave one of a book that has since been thrown away.
import ../land/terrain { Seed }
import ./travelogue { Travelogue }

// Everyone's first flight is over the same country, which has plenty to see at the start.
pub const first_seed = 2018

// The first copy that hasn't been thrown away says which country the book is of.
pub fn reopen(copies: [Travelogue], thrown_away: Set<Seed>) -> Travelogue {
  // A book that was thrown away never comes back, and no other is passed over for a blank one.
  claim not thrown_away.has(result.seed)
  claim match copies.first_where(book => not thrown_away.has(book.seed)) {
    some(book) => result.seed == book.seed
    none => result.entries.is_empty()
  }

  // No place is lost, whichever copy has it.
  claim every book in copies {
    book.seed != result.seed or every entry in book.entries { result.find(entry.place) is not none }
  }

  // If the others are only behind it, the latest copy comes back just as it was written.
  claim every latest in copies {
    if latest.seed == result.seed and every book in copies {
      book.seed != latest.seed or latest.entries.starts_with(book.entries)
    } {
      result.entries == latest.entries
    }
  }

  first = copies.first_where(book => not thrown_away.has(book.seed))
    else return Travelogue(unvisited(thrown_away))
  same_country = copies.filter(book => book.seed == first.seed)
  var whole = same_country.max_by(book => book.entries.size) else panic("the first is among them")
  for book in same_country { whole.take_in(book) }
  whole
}

fn unvisited(thrown_away: Set<Seed>) -> Seed {
  claim not thrown_away.has(result)

  var seed: Seed = first_seed
  while thrown_away.has(seed) { seed += 1 }
  seed
}
