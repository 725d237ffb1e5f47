const origin = Cell { x: 0, y: 0 }

test "a destination is reached exactly, and soon, however far off it is" (x: i32, y: i32) {
  var flight = Flight(origin)
  flight.head_for(Cell { x, y })
  for _ in 0..600 { flight.advance(1.0 / 60.0, 0.0) }
  expect flight.destination is none and flight.position == middle_of(Cell { x, y })
}

test "steering or dragging gives up the destination" {
  var flight = Flight(origin)
  flight.head_for(Cell { x: 100, y: 0 })
  if each(true, false) { flight.steer(vec2(0.0, 3.0)) } else { flight.drag(vec2(0.0, 3.0)) }
  expect flight.destination is none and flight.course == vec2(0.0, 1.0)
}

test "steering nowhere keeps the course" {
  var flight = Flight(origin)
  flight.steer(vec2(0.0, 0.0))
  expect flight.course == Flight(origin).course
}

test "they turn the short way round" {
  var flight = Flight { position: middle_of(origin), degrees: 170.0 }
  flight.steer(vec2(-1.0, -1.0))
  flight.advance(10.0, 0.0)
  expect flight.degrees.is_near(225.0, 0.01)
}
