import ../land/terrain { generate }
import ./waters
import ./sketches { at, paper, sketch }

fn found(drawing: Str) -> List<(Cell, Cell, Int)> {
  peninsulas_in(sketch(drawing), paper).map(place => (place.anchor, place.facing, place.size))
}

const paddle = """
  ..~~~~~~~~~~
  ..~~~.....~~
  ..........~~
  ..~~~.....~~
  ..~~~~~~~~~~
  """

test "a peninsula is found once, and is cut where that severs the most land" {
  expect found(paddle) == [(at(2, 2), east, 17)]
}

test "its head can be traced again from the place alone" {
  ground = sketch(paddle)
  head = trace_head(ground, peninsulas_in(ground, paper)[0]) else panic("there's no head")
  expect head.cells.size == 17 and head.cells.has(at(3, 2)) and not head.cells.has(at(2, 2))
}

test "a lesser cut doesn't count just because the best one is outside the area searched" {
  expect peninsulas_in(sketch(paddle), Area { ..paper, left: 3 }) == []
}

test "a peninsula can point north" {
  expect found("""
    ~~~~~~~~~
    ~.......~
    ~.......~
    ~~~..~~~~
    .........
    """)
    == [(at(3, 3), at(0, -1), 14)]
}

test "an island isn't a peninsula, and nor is half of one" {
  expect found(paddle.replace("..........~~", "..~.......~~")) == []
  expect found("""
    ~~~~~~~~~~~~~
    ~.....~.....~
    ~...........~
    ~.....~.....~
    ~~~~~~~~~~~~~
    """)
    == []
}

test "a bulge in the shore isn't a peninsula" {
  expect found("~~~~~~~\n{"~.....~\n".repeat(6)}.......") == []
}

test "an isthmus between two mainlands isn't a peninsula" {
  expect found(paddle.replace("~~\n", "..\n")) == []
}

test "a wide island isn't cut into peninsulas" {
  (cell, size) = each((at(483, -69), 137), (at(-207, 147), 188))
  ground = generate(2018, Area.around(cell, 60))
  land = waters.trace_body(ground, cell) else panic("it's the mainland")
  expect waters.body_at(ground, land.first()).map(place => (place.kind, place.size))
    == some((:island, size))
  expect peninsulas_in(ground, land.bounds)
      .filter(place => land.cells.has(place.spot))
      .map(place => place.size)
    == []
}

test "Rumplestow Head and Sorrelden Head are peninsulas" {
  area = Area.around(at(0, 0), 30)
  expect peninsulas_in(generate(2018, area.grown(32)), area).map(place => place.size) == [43, 58]
}

test "land has a peninsula only once it's 29 cells across, counting the peninsula" {
  (span, is_upright) = (each(20..=31), each(false, true))
  bulk = ".".repeat(span - 7)
  sea = "~".repeat(span + 2)
  side = "~.....~~{bulk}~"
  edge = "~~~~~~~~{bulk}~\n".repeat(3)
  drawn = sketch("{sea}\n{edge}{side}\n~.......{bulk}~\n{side}\n{edge}{sea}")
  ground = Ground(
    Area.around(at(9, 9), 43),
    cell => drawn.height(if is_upright { at(cell.y, cell.x) } else { cell }),
  )
  sizes = peninsulas_in(ground, Area.around(at(9, 9), 11)).map(place => place.size)
  expect if span > 28 { sizes == [16] } else { sizes == [] }
}

test "a spur beside the neck doesn't hide a peninsula" {
  area = Area.around(at(162, 115), 3)
  ground = generate(12, area.grown(32))
  [place] = peninsulas_in(ground, area)[..] else panic("there should be one peninsula")
  expect (place.anchor, place.size) == (at(162, 115), 69)
  expect trace_head(ground, place)?.cells.size == 69
}

test "a cut beside a spur doesn't replace peninsulas that an older book may have named" {
  area = Area.around(at(-130, 80), 3)
  expect peninsulas_in(generate(13, area.grown(32)), area).map(place => (place.anchor, place.size))
    == [(at(-127, 79), 77), (at(-129, 80), 42)]
}

test "the head needn't be the first land on its side of the neck" {
  (sea, head) = ("..~~~~~~~~~\n", "..~.......~\n".repeat(6))
  expect found("{sea}....~\n...~\n..........~\n{head}{sea}") == [(at(2, 1), east, 49)]
}

test "a knob at the far end of a peninsula isn't another, wherever the search begins" {
  (sea, side) = ("..~\n", "..~...........~..~\n".repeat(3))
  ground = sketch("{sea}{side}.................~\n{side}{sea}")
  expect peninsulas_in(ground, paper).map(place => (place.anchor, place.size)) == [(at(2, 4), 92)]
  expect peninsulas_in(ground, Area { ..paper, left: each(3..=14) }) == []
}
