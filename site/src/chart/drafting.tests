import ../story/samples { place_at }

fn drawn_over(take land: List<Patch>, views: [Area]) -> (List<Patch>, Int) {
  log = views.map(view => Entry { place: place_at(0), name: "Lake", view })
  frame = Frame.fitted(Area { left: -90, top: -40, right: 90, bottom: 40 }, 871, 596)
  var drafting = Drafting(2018, frame, log, Map()), count = 0
  while drafting.draw_next(edit land) { count += 1 }
  (land.sorted_by(patch => (patch.square.position.x, patch.square.position.y)), count)
}

test "only patches whose views have changed are drawn again, and the land is as if drawn afresh" {
  // Each of these is well inside a patch of its own.
  west = Area { left: -30, top: 10, right: -20, bottom: 20 }
  east = Area { left: 10, top: 10, right: 20, bottom: 20 }
  (before, count) = drawn_over([], [west, east])
  expect count == 2 and drawn_over(before, [west, east]) == (before, 0)
  expect drawn_over(before, [west, east.grown(1)]) == (drawn_over([], [west, east.grown(1)]).0, 1)
  expect drawn_over(before, [east]) == (drawn_over([], [east]).0, 0)
}
