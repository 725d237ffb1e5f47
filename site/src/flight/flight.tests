import ../land/grid { Area }

const origin = Cell { x: 0, y: 0 }

fn peak_at(cell: Cell) -> Place {
  Place { kind: :peak, anchor: cell, spot: cell, bounds: Area.around(cell, 7), size: 400 }
}

test "a destination is reached exactly, and soon, however far off it is" (x: i32, y: i32) {
  var flight = Flight(origin)
  flight.fly_back_to(peak_at(Cell { x, y }))
  for _ in 0..600 { flight.advance(1.0 / 60.0, 0.0) }
  expect not flight.is_flying_back() and flight.position == middle_of(Cell { x, y })
}

test "steering or dragging gives up the destination" {
  var flight = Flight(origin)
  flight.fly_back_to(peak_at(Cell { x: 100, y: 0 }))
  if each(true, false) { flight.steer(vec2(0.0, 3.0)) } else { flight.drag(vec2(0.0, 3.0)) }
  expect not flight.is_flying_back() and flight.course == vec2(0.0, 1.0)
}

test "steering nowhere keeps the course" {
  var flight = Flight(origin)
  flight.steer(vec2(0.0, 0.0))
  expect flight.course == Flight(origin).course
}

test "they turn the short way round" {
  var flight = Flight { position: middle_of(origin), degrees: 170.0 }
  flight.steer(vec2(-1.0, -1.0))
  flight.advance(10.0, 0.0)
  expect flight.degrees.is_near(225.0, 0.01)
}

test "however a flight back ends, its place is given once, and not before" {
  var flight = Flight(origin)
  peak = peak_at(Cell { x: 100, y: 0 })
  flight.fly_back_to(peak)
  expect flight.is_flying_back() and flight.take_ended_errand() is none
  if each(true, false) { flight.steer(vec2(0.0, 3.0)) } else { flight.advance(20.0, 0.0) }
  expect flight.take_ended_errand() == peak and flight.take_ended_errand() is none
}
