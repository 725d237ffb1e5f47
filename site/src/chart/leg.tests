import ../land/grid { Cell }

data Move { east: i8, south: i8, is_flight_back: Bool }

// Each unit of a move is 10 m. Returns where the geese were, each time.
fn fly(edit leg: Leg, moves: [Move]) -> List<Point> {
  var points = List<Point>(), at = (0, 0)
  for move in moves {
    at = (at.0 + 10 * Int(move.east), at.1 + 10 * Int(move.south))
    points.push(at)
    _ = leg.pass(at, move.is_flight_back, 3)
    _ = leg.see(view_from(at), 3)
  }

  points
}

fn view_from(point: Point) -> Area { Area.around(Cell { x: point.0, y: point.1 }.block(100), 22) }

test "the route passes within 500 m of wherever the geese were, and nowhere else" (
  moves: List<Move>,
) {
  var leg = Leg {}
  flown = fly(edit leg, moves)
  drawn = leg.strokes.flat_map(stroke => stroke.points)
  expect drawn.all(point => flown.has(point))
  for (x, y) in flown {
    expect drawn.any(point => F64(point.0 - x).hypot(F64(point.1 - y)) <= 500.0)
  }
}

test "each view is charted but for its edge, and nothing else is" (moves: List<Move>) {
  var leg = Leg {}
  seen = fly(edit leg, moves).map(view_from)
  expect leg.views.all(view => seen.has(view))
  expect seen.all(view => leg.views.any(charted => charted.covers(view.grown(-3))))
}

test "a flight back has a stroke of its own, and the route has no gap" {
  var leg = Leg {}
  for (x, is_flight_back) in [(0, false), (400, false), (900, true), (1300, true), (1700, false)] {
    expect leg.pass((x, 0), is_flight_back, 3)
  }

  expect leg.strokes == [
    Stroke { is_flight_back: false, points: [(0, 0), (400, 0)] },
    Stroke { is_flight_back: true, points: [(400, 0), (900, 0), (1300, 0)] },
    Stroke { is_flight_back: false, points: [(1300, 0), (1700, 0)] },
  ]

  var next = leg.sequel()
  expect not next.pass((2000, 300), false, 3) and next.pass((2000, 300), false, 0)
  expect next.strokes == [Stroke { is_flight_back: false, points: [(1700, 0), (2000, 300)] }]
}

test "a leg reads back, unless it has been cut short or changed" (moves: List<Move>, at: u16) {
  var leg = Leg {}
  _ = fly(edit leg, moves)
  text = leg.to_text()
  expect Leg.from_text(text) == leg

  cut = Int(at) % text.size
  expect Leg.from_text(text[..cut]) is none
  digit = if text[cut] == '7' { "8" } else { "7" }
  expect Leg.from_text("{text[..cut]}{digit}{text[cut + 1..]}") is none
}
