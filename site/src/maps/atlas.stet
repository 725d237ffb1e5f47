// Keeps the country near the geese painted and surveyed, a square tile at a time.
import ../land/grid { Area, Cell }
import ../land/ground { Ground }
import ../land/terrain { Seed, generate }
import ../landforms/place { Place }
import ../landforms/relief { crater_at }
import ../landforms/survey { reach }
import ./scenery { Layer }

pub const tile_size = 32

// Tiles are made once they're this near the view, and dropped once they're this far from it.
const lead = 14
const memory = 48

pub data Tile { key position: Cell, layers: Frozen<List<Layer>> }

pub type Atlas {
  pub readonly seed: Seed,
  pub readonly tiles: List<Tile> = [],
  pub readonly places: List<Place> = [],
  surveyed: List<Cell> = [],
  grounds: Map<Cell, Frozen<Ground>> = Map(),
}

pub fn Atlas.new(seed: Seed) -> Atlas { Atlas { seed } }

// Does one piece of the work that this view needs, which is short enough to fit between two frames.
// Returns false if there was none left.
pub fn Atlas.work_toward(edit self, view: Area) -> Bool {
  middle = view.middle().block(tile_size)
  wanted = view.grown(lead)
    .in_blocks(tile_size)
    .sorted_by(tile => (tile.x - middle.x).abs() + (tile.y - middle.y).abs())

  if wanted.first_where(position => not @tiles.any(tile => tile.position == position))
      is some(position) {
    area = area_of(position)
    layers = scenery.paint(@ground(area.grown(scenery.margin)), area)
    @tiles.push(Tile { position, layers: Frozen.of(layers) })
  } else if wanted.first_where(position => not @surveyed.has(position)) is some(position) {
    area = area_of(position)
    @places.append(survey.survey(@ground(area.grown(reach)), area))
    @surveyed.push(position)
  } else {
    return false
  }

  @keep_only(view.grown(memory))
  true
}

fn Atlas.keep_only(edit self, area: Area) {
  kept = Set.of(area.in_blocks(tile_size))
  @tiles.retain(tile => kept.has(tile.position))
  @surveyed.retain(position => kept.has(position))
  @places.retain(place => kept.has(place.anchor.block(tile_size)))
  @grounds.retain((position, _) => area.grown(2 * tile_size).covers(area_of(position)))
}

// Pieces the ground together from whole tiles, so that each height is only generated once.
fn Atlas.ground(edit self, area: Area) -> Ground {
  var pieces = List<Frozen<Ground>>()
  for position in area.in_blocks(tile_size) {
    if not @grounds.has(position) {
      @grounds[position] = Frozen.of(generate(@seed, area_of(position)))
    }

    pieces.push(@grounds[position])
  }

  Ground(area, cell => {
    index = pieces.find_where(piece => piece.area.has(cell)) else panic("the pieces cover the area")
    pieces[index].height(cell)
  })
}

// A place from the book, as it's to be shown. An older book may have just the bottom of a crater.
pub fn in_full(seed: Seed, place: Place) -> Place {
  if place.kind != :crater { return place }

  // Only a damaged book has a crater that isn't there.
  crater_at(generate(seed, Area.around(place.anchor, reach)), place.anchor) else place
}

fn area_of(position: Cell) -> Area {
  (left, top) = (position.x * tile_size, position.y * tile_size)
  Area { left, top, right: left + tile_size - 1, bottom: top + tile_size - 1 }
}
