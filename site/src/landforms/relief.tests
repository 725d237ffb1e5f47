import ../land/terrain { generate }
import ./sketches { at, paper, sketch }

fn found(ground: Ground, examine: fn(Ground, Cell) -> Place?) -> List<(Cell, Int)> {
  paper.cells().filter_map(cell => examine(ground, cell)).map(place => (place.anchor, place.size))
}

// Cones on a plain, each of which falls 40 m with every cell from its summit.
fn cones(summits: [(Cell, Int)]) -> Ground {
  Ground(paper.grown(32), cell => {
    var height = 10
    for (summit, top) in summits {
      distance = F64(cell.x - summit.x).hypot(F64(cell.y - summit.y))
      height = max(height, top - (40.0 * distance).to_int_clamped())
    }

    height
  })
}

test "a peak has to reach 400 m" {
  expect found(cones([(at(5, 5), 400), (at(25, 5), 399)]), peak_at) == [(at(5, 5), 400)]
}

test "a lesser summit beside a peak isn't another, and nor is its twin" {
  expect found(cones([(at(5, 5), 800), (at(10, 5), 850)]), peak_at) == [(at(10, 5), 850)]
  expect found(cones([(at(5, 5), 800), (at(8, 5), 800)]), peak_at) == [(at(5, 5), 800)]
}

test "a bump on a plateau isn't a peak until it stands 80 m clear" {
  (bump, count) = each((79, 0), (80, 1))
  plateau = Ground(paper.grown(32), cell => if cell == at(5, 5) { 900 + bump } else { 900 })
  expect found(plateau, peak_at).size == count
}

const notch = """
  ...595...
  ...484...
  ...373...
  ...252...
  ..12321..
  ...252...
  ...373...
  ...484...
  ...595...
  """

test "a notch in a ridge is a pass, and the way over crosses the ridge" {
  expect found(sketch(notch), pass_at) == [(at(4, 4), 300)]
  expect pass_at(sketch(notch), at(4, 4))?.facing == at(1, 0)
}

test "a notch isn't a pass if the way over is blocked, or if one side never falls" {
  blocked = sketch(notch.replace("..12321..", each("..12324..", "..1233333")))
  expect pass_at(blocked, at(4, 4)) is none
}

test "a pass is at least 150 m up, and its slopes are 60 m with no bump of over 10 m" {
  (height, climb, fall, bump, is_pass) = each(
    (150, 60, 60, 10, true),
    (149, 60, 60, 10, false),
    (150, 59, 60, 10, false),
    (150, 60, 59, 10, false),
    (150, 60, 60, 11, false),
  )
  bump_at = each(1, 2, 3)
  ground = Ground(paper.grown(32), cell => match (cell.x.abs(), cell.y.abs()) {
    (0, 4) => height + climb
    (4, 0) => height - fall
    (x, 0) if x == bump_at => height + bump
    else => height
  })

  expect (pass_at(ground, at(0, 0)) is not none) == is_pass
}

test "two notches in a ridge are one pass until they're more than 800 m apart" {
  (gap, count) = each((8, 1), (9, 2))
  rows = notch.lines()
  expect found(sketch((rows[..gap] + rows).join("\n")), pass_at).size == count
}

test "a lone mountain has no pass" { expect found(cones([(at(10, 10), 900)]), pass_at) == [] }

const bowl = """
  .......
  .55555.
  .53335.
  .53134.
  .53335.
  .55555.
  .......
  """

test "a crater is as deep as the lowest gap in its rim" {
  expect found(sketch(bowl), crater_at) == [(at(3, 3), 300)]
}

test "a hollow that's breached or flooded isn't a crater" {
  expect found(sketch(bowl.replace("53134", each("53111", "53~34"))), crater_at) == []
}

test "a wide crater is measured all the way to its rim" {
  (x, y, depth) = each(
    (-19, 16, 265),
    (-14, 28, 192),
    (875, -442, 438),
    (154, -9, 145),
    (154, 81, 142),
    (276, 43, 105),
  )
  expect crater_at(generate(2018, Area.around(at(x, y), 32)), at(x, y))?.size == depth
}

test "a crater's water may be 28 cells across, and has spilled at 29" {
  (ledge, depth) = each((27, 400), (28, 200))
  expect found(sketch("5\n51{"3".repeat(ledge)}5\n5"), crater_at) == [(at(1, 1), depth)]
}

test "of two floors that tie, the later spills into the earlier" {
  expect found(sketch("5\n51315\n5"), crater_at) == [(at(1, 1), 400), (at(3, 1), 200)]
}

test "a lopsided crater's bounds have all of its water" {
  floor = at(154, 81)
  ground = generate(2018, Area.around(floor, 32))
  crater = crater_at(ground, floor) else panic("there's no crater")
  water = waters.trace_body(filled(ground, crater), floor) else panic("it doesn't hold water")
  expect water.cells.size == 147 and crater.bounds == water.bounds
  expect Area.around(floor, 14).covers(water.bounds)
    and not Area.around(floor, 13).covers(water.bounds)
}
