// Helpers that find a country's places by a fresh survey, with nothing kept from one to the next.
import ../land/grid { Area }
import ../land/terrain { Seed, generate }
import ./place { Place }
import ./survey { reach }

pub fn places_anchored_in(area: Area, seed: Seed = 2018) -> List<Place> {
  survey.survey(generate(seed, area.grown(reach)), area)
}

pub fn places_wholly_in(view: Area, seed: Seed = 2018) -> List<Place> {
  places_anchored_in(view, seed).filter(place => view.covers(place.bounds))
}
