import ../land/grid { Cell }
import ./remarks { speech }
import ./samples { everywhere, log_of, place_at }
import ./travelogue { Travelogue }

const here = Area.around(Cell { x: 0, y: 0 }, 30)
const log = log_of([("Old Peak", :peak, 600), ("Old Pass", :pass, 300)])

// What he takes up after each of several long waits.
fn topics(
  edit narrator: Narrator,
  count: Size,
  nearby: [Place],
  ahead: Area = everywhere,
) -> List<Topic> {
  List.filled_by(count, _ => {
    narrator.carry_on(10.0, nearby, ahead, log)
    narrator.topic
  })
}

test "he prefers his wish, then a new kind, then a record, and begs before he gets to old friends" {
  (wish, novelty) = (place_at(-5, :lake), place_at(-10, :gorge))
  (record, ordinary) = (place_at(-15, :pass, 301), place_at(-20, :peak, 500))
  var narrator = Narrator(here)
  expect topics(edit narrator, 7, [log[0].place, ordinary, record, novelty, wish]) == [
    :discovery(wish),
    :discovery(novelty),
    :discovery(record),
    :discovery(ordinary),
    :plea,
    :reunion(log[0].place),
    :plea,
  ]
}

test "he passes over a place that's partly out of view, or is about to be" {
  var narrator = Narrator(here)
  expect topics(edit narrator, 1, [place_at(30), place_at(-25)], ahead: Area {
    ..here,
    left: -20,
    right: 40,
  }) == [:plea]

  narrator.take_up(:discovery(place_at(30)))
  expect narrator.topic == :plea
}

test "he finishes one remark before he starts another" {
  var narrator = Narrator(here)
  narrator.take_up(:discovery(place_at(-5)))
  narrator.carry_on(7.5, [place_at(5)], here, log)
  expect narrator.topic == :discovery(place_at(-5))
  narrator.carry_on(0.5, [place_at(5)], here, log)
  expect narrator.topic == :discovery(place_at(5))
}

test "he is cut off as soon as one edge of his subject leaves the view" {
  var narrator = Narrator(here)
  narrator.take_up(:discovery(place_at(-5)))
  narrator.look(Area { ..here, left: -6 })
  expect narrator.topic == :discovery(place_at(-5))
  narrator.look(Area { ..here, left: -5 })
  expect narrator.topic == :cut_off
}

test "he greets a place again only after he has been well away from it" {
  friend = log[0].place
  (left, expected) = each((24, Topic.plea), (25, Topic.reunion(friend)))
  var narrator = Narrator(here)
  expect topics(edit narrator, 1, [friend]) == [:reunion(friend)]
  narrator.look(Area { ..here, left })
  narrator.look(here)
  expect topics(edit narrator, 1, [friend]) == [expected]
}

test "a place that he saw whole is handed over once, when it has gone by" {
  var narrator = Narrator(here)
  for _ in 0..2 {
    narrator.notice([place_at(-30), place_at(-20), place_at(20)])
  }

  expect narrator.take_passed() == []
  narrator.look(Area { ..here, left: -19 })
  expect narrator.take_passed() == [Sighting { place: place_at(-20), view: here, is_glimpse: true }]
  expect narrator.take_passed() == []
}

test "between pleas, he asks to be moved toward a new place that's half in view" {
  var narrator = Narrator(here)
  expect topics(edit narrator, 3, [place_at(30)]) == [:plea, :craning(Cell { x: 1, y: 0 }), :plea]
}

test "above the floor of a lopsided crater, he asks to be moved toward the rest of it" {
  crater = Place {
    ..place_at(0, :crater),
    bounds: Area { left: -1, top: -1, right: 25, bottom: 1 },
  }

  var narrator = Narrator(Area.around(crater.spot, 21))
  expect topics(edit narrator, 2, [crater]) == [:plea, :craning(Cell { x: 4, y: 0 })]
}

// What he asks of the geese when he can see only part of the place.
fn craning_words(view: Area, place: Place) -> Text {
  var narrator = Narrator(view)
  speech(topics(edit narrator, 2, [place])[1], 0, Travelogue(1)).headline
}

test "above the south end of a long lake, he asks to be moved north" {
  // This lake is in the country whose seed is 19.
  lake = Place {
    kind: :lake,
    anchor: Cell { x: -154, y: 103 },
    spot: Cell { x: -157, y: 125 },
    bounds: Area { left: -166, top: 102, right: -141, bottom: 129 },
    size: 217,
  }

  expect craning_words(Area.around(lake.spot, 22), lake) == "A little to the north, geese?"
}

type Extent = Int where 0 <= it <= 29
type Offset = Int where -21 <= it <= 21

test "wherever a place runs out of view, he asks to go only ways that show more of it" (
  kind: place.Kind,
  spot: (Offset, Offset),
  spans: (Extent, Extent),
  before_spot: (Extent, Extent),
) {
  view = Area.around(Cell { x: 0, y: 0 }, 21)
  (left, top) = (spot.0 - min(before_spot.0, spans.0), spot.1 - min(before_spot.1, spans.1))
  bounds = Area { left, top, right: left + spans.0, bottom: top + spans.1 }
  if view.covers(bounds) { return }

  place = Place { ..place_at(500, kind), spot: Cell { x: spot.0, y: spot.1 }, bounds }
  north_south = if bounds.top < -21 { "north" } else if bounds.bottom > 21 { "south" } else { "" }
  east_west = if bounds.left < -21 { "west" } else if bounds.right > 21 { "east" } else { "" }
  ways = [north_south, east_west, north_south + east_west].filter(way => way != "")
  expect ways.map(way => "A little to the {way}, geese?").has(craning_words(view, place))
}
