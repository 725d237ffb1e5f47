fn places_in(edit atlas: Atlas, view: Area) -> List<Place> {
  while atlas.work_toward(view) {}
  in_order(atlas.places.filter(place => view.has(place.anchor)))
}

fn in_order(places: [Place]) -> List<Place> {
  places.sorted_by(place => (place.anchor.y, place.anchor.x, Int(place.kind)))
}

test "wherever it has been, the atlas has just what a fresh survey finds, and stays small" {
  var atlas = Atlas(7)
  for x in [0, 30, 70, 500, 60, -45, 0] {
    view = Area.around(Cell { x, y: -x }, 35)
    fresh = survey.survey(generate(7, view.grown(reach)), view)
    expect places_in(edit atlas, view) == in_order(fresh)
    expect view.in_blocks(tile_size)
      .all(position => atlas.tiles.count(tile => tile.position == position) == 1)
    expect atlas.tiles.size <= 49 and atlas.grounds.size <= 81
  }
}
