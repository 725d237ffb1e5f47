import random
import ../landforms/real_places { places_anchored_in, places_wholly_in }

fn surveyed_in(edit atlas: Atlas, view: Area) -> List<Place> {
  var backlog = Backlog()
  while atlas.work_toward(view, edit backlog) is not none {}
  in_order(atlas.places.filter(place => view.has(place.anchor)))
}

fn in_order(places: [Place]) -> List<Place> {
  places.sorted_by(place => (place.anchor.y, place.anchor.x, Int(place.kind)))
}

test "wherever it has been, the atlas has just what a fresh survey finds, and stays small" {
  var atlas = Atlas(7)
  for x in [0, 30, 70, 500, 60, -45, 0] {
    view = Area.around(Cell { x, y: -x }, 35)
    expect surveyed_in(edit atlas, view) == in_order(places_anchored_in(view, seed: 7))
    expect view.in_blocks(tile_size)
      .all(position => atlas.tiles.count(tile => tile.position == position) == 1)
    expect atlas.tiles.size <= 49 and atlas.grounds.size <= 81
  }
}

test "however far the survey falls behind, it finds just what was wholly in view" {
  set_time_limit(2m)
  var dice = random.new(each(0..4)), atlas = Atlas(7), backlog = Backlog()
  var views = List<Area>(), noticed = List<Place>(), geese = Cell { x: 0, y: 0 }
  for step in 1..=25 {
    geese = geese.moved(Cell { x: dice.below(161) - 80, y: dice.below(161) - 80 })
    view = Area.around(geese, 15 + dice.below(20))
    views.push(view)
    noticed.extend(atlas.places.filter(place => view.covers(place.bounds)))
    atlas.defer(view, edit backlog)
    for _ in 0..if step == 25 { 1000 } else { dice.below(40) } {
      late = atlas.work_toward(view, edit backlog) else break
      expect late.all(sighting => views.has(sighting.view))
      noticed.extend(late.map(sighting => sighting.place))
    }

    expect atlas.tiles.size <= 49 and atlas.grounds.size <= 81 + 121
  }

  seen = views.flat_map(view => places_wholly_in(view, seed: 7))
  expect backlog.next() is none and seen.size >= 20
  expect in_order(Set.of(noticed).keys()) == in_order(Set.of(seen).keys())
  expect Set.of(atlas.places).size == atlas.places.size
}
