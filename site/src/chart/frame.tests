import ./leg { Stroke }
import ../story/samples { log_of }

test "a fitted chart shows all of the area, on any screen" (corner: (i32, i32), size: (u32, u16)) {
  (width, height) = each((320, 96), (390, 486), (871, 596))
  (left, top) = (Int(corner.0), Int(corner.1))
  area = Area { left, top, right: left + size.0, bottom: top + size.1 }
  frame = Frame.fitted(area, width, height)
  expect frame.cells().covers(area) and frame.scale <= closest

  bar = F64(frame.round_distance(120) / cell_meters) * frame.scale
  expect 47.9 <= bar <= 120.1
}

test "the whole journey has the entries' views, the legs' views, the route and the geese" {
  leg = Leg {
    views: [Area { left: 0, top: 0, right: 2000, bottom: 0 }],
    strokes: [Stroke { is_flight_back: true, points: [(0, 300_050)] }],
  }

  legs = Map.of([leg], it => (Text("key"), copy it))
  expect whole_journey(log_of([("Alder", :lake, 20)]), legs, vec2(-4000.5, 0.0))
    == Area { left: -4001, top: -1000, right: 2000, bottom: 3000 }
}
