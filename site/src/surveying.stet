// Keeps the country round the geese painted and surveyed, and says which of its places have names.
import ./book
import ./journey
import ./land/terrain { Seed }
import ./maps/atlas { Atlas }
import ./maps/backlog { Backlog }
import ./narration
import ./story/copies { first_seed }

pub var country = Atlas(first_seed)
var backlog = Backlog()

// A name can reach into the view from a place that's outside it.
pub live named =
  book.travelogue.entries.filter(entry => journey.in_view.grown(24).has(entry.place.spot))

pub live unnamed = @country.places.filter(place => {
  journey.in_view.covers(place.bounds) and not @named.any(entry => entry.place.is_same(place))
})

pub fn turn_to(seed: Seed) {
  @country = Atlas(seed)
  @backlog = Backlog()
}

// The view is kept until all of its ground has been surveyed.
pub fn keep_view() { @country.defer(journey.in_view, edit @backlog) }

task survey_country {
  run while book.is_open
  restart on journey.in_view, @country.seed

  while @country.work_toward(journey.in_view, edit @backlog) is some(late) {
    narration.recall(late)

    // A hidden tab has no frames to make room for, and its timers can be a minute apart.
    if Window.is_visible() { await sleep(5ms) }
  }

  // His next remark would write up what he has caught up on, but none may be coming.
  if journey.is_paused or not Window.is_visible() { narration.write_up() }
}
