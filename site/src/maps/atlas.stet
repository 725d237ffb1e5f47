// Keeps the country near the geese painted and surveyed, a square tile at a time.
import ../land/grid { Area, Cell }
import ../land/ground { Ground }
import ../land/terrain { Seed, generate }
import ../landforms/place { Place }
import ../landforms/survey { reach }
import ../story/travelogue { Sighting }
import ./backlog { Backlog }
import ./scenery { Layer }

pub const tile_size = 32

// Tiles are made once they're this near the view, and dropped once they're this far from it.
const lead = 14
const memory = 48

pub data Tile { key position: Cell, layers: Frozen<List<Layer>> }

pub type Atlas {
  pub readonly seed: Seed,
  pub readonly tiles: List<Tile> = [],
  pub readonly places: List<Place> = [],
  surveyed: List<Cell> = [],
  grounds: Map<Cell, Frozen<Ground>> = Map(),
}

pub fn Atlas.new(seed: Seed) -> Atlas { Atlas { seed } }

// Leaves the view with each of its tiles that has still to be surveyed.
pub fn Atlas.defer(self, view: Area, edit backlog: Backlog) {
  claim every cell: Cell {
    tile = cell.block(tile_size)
    if view.has(cell) { @surveyed.has(tile) or backlog.has(tile, view) }
  }

  claim every tile: Cell {
    every seen: Area {
      if (old backlog).has(tile, seen) {
        backlog.has(tile, seen)
      } else if backlog.has(tile, seen) {
        seen == view
      }
    }
  }

  tiles = view.in_blocks(tile_size)
  for index, tile in tiles {
    invariant every done in tiles[..index] { @surveyed.has(done) or backlog.has(done, view) }

    if not @surveyed.has(tile) { backlog.add(tile, view) }
  }
}

// Does one piece of work, which is short enough to fit between two frames. What this view needs
// comes before the backlog. Returns the places that turn out to have been wholly in view already,
// or none if there was no work left.
pub fn Atlas.work_toward(edit self, view: Area, edit backlog: Backlog) -> List<Sighting>? {
  // It doesn't rest while any view is waiting, and reports only from views that were.
  claim if result is none { backlog.next() is none }
  claim if result is some(sightings) {
    every sighting in sightings {
      sighting.view.covers(sighting.place.bounds)
        and any tile: Cell { (old backlog).has(tile, sighting.view) }
    }
  }

  middle = view.middle().block(tile_size)
  wanted = view.grown(lead)
    .in_blocks(tile_size)
    .sorted_by(tile => (tile.x - middle.x).abs() + (tile.y - middle.y).abs())

  var late = List<Sighting>()
  if wanted.first_where(position => not @tiles.any(tile => tile.position == position))
      is some(position) {
    area = area_of(position)
    layers = scenery.paint(@ground(area.grown(scenery.margin)), area)
    @tiles.push(Tile { position, layers: Frozen.of(layers) })
  } else {
    position = try (wanted.first_where(position => not @surveyed.has(position)) else backlog.next())
    area = area_of(position)
    found = survey.survey(@ground(area.grown(reach)), area)
    late = backlog.settle(position, found)
    @places.append(found)
    @surveyed.push(position)
  }

  @keep_only(view.grown(memory), backlog.next())
  late
}

// The heights round the backlog's next tile are kept too, since its neighbors share most of them.
fn Atlas.keep_only(edit self, area: Area, next: Cell?) {
  kept = Set.of(area.in_blocks(tile_size))
  @tiles.retain(tile => kept.has(tile.position))
  @surveyed.retain(position => kept.has(position))
  @places.retain(place => kept.has(place.anchor.block(tile_size)))
  @grounds.retain((position, _) => {
    area.grown(2 * tile_size).covers(area_of(position))
      or (next is some(tile) and Area.around(tile, 5).has(position))
  })
}

// Pieces the ground together from whole tiles, so that each height is only generated once.
fn Atlas.ground(edit self, area: Area) -> Ground {
  var pieces = List<Frozen<Ground>>()
  for position in area.in_blocks(tile_size) {
    if not @grounds.has(position) {
      @grounds[position] = Frozen.of(generate(@seed, area_of(position)))
    }

    pieces.push(@grounds[position])
  }

  Ground(area, cell => {
    index = pieces.find_where(piece => piece.area.has(cell)) else panic("the pieces cover the area")
    pieces[index].height(cell)
  })
}

fn area_of(position: Cell) -> Area {
  (left, top) = (position.x * tile_size, position.y * tile_size)
  Area { left, top, right: left + tile_size - 1, bottom: top + tile_size - 1 }
}
