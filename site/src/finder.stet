// What's being looked for in the book. Only the list and the chart's marks go by it.
import ./book
import ./story/finding { Search }

pub var search = Search {}

pub live matches = @search.results(book.travelogue.entries)

pub live tally: Text? = if @search.is_blank() {
  none
} else {
  finding.tally(@matches.size, book.travelogue.entries.size)
}

pub fn look_for(search: Search) { @search = search }

pub fn clear() { @search = Search {} }
