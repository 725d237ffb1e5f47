import ./sketches { at, paper, sketch }

fn bodies(drawing: Str) -> List<Place> {
  ground = sketch(drawing)
  paper.cells().filter_map(cell => body_at(ground, cell))
}

fn found(drawing: Str) -> List<(Kind, Int)> {
  bodies(drawing).map(place => (place.kind, place.size))
}

test "a lake is found once, however many bays it has" {
  expect found("""
    .........
    .~~.~.~~.
    .~~~~~~~.
    .........
    """)
    == [(:lake, 12)]
}

test "a puddle isn't a lake" {
  expect found("""
    .........
    .~~...~~.
    .~~~~~~~.
    .........
    """)
    == []
}

test "water that leaks away through a corner isn't a lake" {
  expect found("""
    ..........
    .~~~~~~~..
    .~~~~~~~..
    ........~~
    """)
    == []
}

test "a lake may be 28 cells wide, and no wider" {
  expect found(".\n.{"~".repeat(28)}.\n.") == [(:lake, 28)]
  expect found(".\n.{"~".repeat(29)}.\n.") == []
}

test "islands that touch at a corner are two, and a rock isn't one" {
  expect found("""
    ~~~~~~~~~~~~
    ~...~~~~~..~
    ~~~~....~~~~
    ~~~~~~~~~~~~
    """)
    == [(:island, 3), (:island, 4)]
}

const nest = """
  .........
  .~~~~~~~.
  .~.....~.
  .~.~~..~.
  .~.....~.
  .~~~~~~~.
  .........
  """

test "a pond on an island in a lake is three places, and each needs the whole lake in view" {
  expect found(nest) == [(:lake, 20), (:lake_island, 13), (:nested_pond, 2)]
  expect bodies(nest).all(place => place.bounds == Area { left: 0, top: 0, right: 8, bottom: 6 })
  expect bodies(nest).map(place => sketch(nest).is_wet(place.spot)) == [true, false, true]
  expect bodies(nest).map(place => place.anchor) == [at(1, 1), at(2, 2), at(3, 3)]
}

test "once the lake opens to the sea, its island is in open water and the pond isn't nested" {
  expect found(nest.replace(".~.~~..~.", ".~.~~..~~")) == [(:island, 13)]
}
