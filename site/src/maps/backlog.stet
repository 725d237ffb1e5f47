// The views that he has had of tiles which weren't yet surveyed. A hand can move the land faster
// than any survey, so each is kept until its tile's places are known.
import ../land/grid { Area, Cell }
import ../landforms/place { Place }
import ../story/travelogue { Sighting }

pub type Backlog { views: Map<Cell, List<Area>> = Map() }

pub fn Backlog.new() -> Backlog { Backlog {} }

pub spec fn Backlog.has(self, tile: Cell, view: Area) -> Bool {
  @views.get(tile) is some(views) and views.has(view)
}

// The tile that has waited longest.
pub fn Backlog.next(self) -> Cell? {
  claim if result is none {
    every tile: Cell {
      every view: Area { not @has(tile, view) }
    }
  }

  if @views.is_empty() { none } else { @views.key_at(0) }
}

pub fn Backlog.add(edit self, tile: Cell, view: Area) {
  claim every other: Cell {
    every seen: Area {
      @has(other, seen) == ((old self).has(other, seen) or (other == tile and seen == view))
    }
  }

  edit views = @views.get_or_insert(tile, [])
  if views.last() != view { views.push(view) }
}

// Takes a tile's places, and gives those that were wholly in view while it waited.
pub fn Backlog.settle(edit self, tile: Cell, places: [Place]) -> List<Sighting> {
  claim every place in places {
    every view: Area {
      if (old self).has(tile, view) and view.covers(place.bounds) {
        any sighting in result { sighting.place == place }
      }
    }
  }

  claim every sighting in result {
    places.has(sighting.place)
      and (old self).has(tile, sighting.view)
      and sighting.view.covers(sighting.place.bounds)
      and sighting.is_glimpse
  }

  // No other tile's views are forgotten.
  claim every other: Cell {
    every view: Area {
      @has(other, view) == (other != tile and (old self).has(other, view))
    }
  }

  views = @views.get(tile) else return []
  var sightings = List<Sighting>()
  for place in places {
    view = views.first_where(view => view.covers(place.bounds)) else continue
    sightings.push(Sighting { place, view, is_glimpse: true })
  }

  @views.retain((other, _) => other != tile)
  sightings
}
