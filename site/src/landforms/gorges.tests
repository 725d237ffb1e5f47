import ../land/terrain { generate }
import ./sketches { at, paper, sketch }

// Lays the rows across a river that runs south through a plain.
fn found(rows: Str) -> List<(Cell, Int)> {
  ground = sketch("......~......\n{rows}......~......")
  paper.cells().filter_map(cell => gorge_at(ground, cell)).map(place => (place.anchor, place.size))
}

test "a gorge is found once, and is as deep as its lower wall at the deepest point" {
  rows = "....32~24....\n".repeat(4) + "....52~29....\n" + "....32~24....\n"
  expect found(rows) == [(at(6, 5), 500)]
}

test "walls of even height make one gorge, and not one for each cell" {
  expect found(".....3~3.....\n".repeat(18)) == [(at(6, 1), 300)]
}

test "a gorge has to be 600 m long" {
  expect found(".....3~3.....\n".repeat(5)) == []
  expect found(".....3~3.....\n".repeat(6)).size == 1
}

test "a single cliff, a wide valley and a dry cleft aren't gorges" {
  expect found(each(".....9~1.....\n", ".9....~....9.\n", ".....9.9.....\n").repeat(10)) == []
}

test "a gorge isn't hidden by a deeper pool, or by another gorge, further down the river" {
  upstream = ".....3~3.....\n".repeat(6) + "......~......\n".repeat(4)
  expect found(upstream + ".....5~5.....\n") == [(at(6, 1), 300)]
  expect found(upstream + ".....5~5.....\n".repeat(6)) == [(at(6, 1), 300), (at(6, 11), 500)]
}

test "the gorge 7 km south of the start is found, though the end of a deeper one is near it" {
  expect gorge_at(generate(2018, Area.around(at(1, 69), 32)), at(1, 69))?.size == 317
}

test "a gorge that's deep at both ends is found once, unless it's over 2.8 km long" {
  length = each(6..=29)
  wall = ".5{"2".repeat(length - 2)}4."
  ground = sketch(".\n{wall}\n~\n{wall}\n.")
  depths = paper.cells().filter_map(cell => gorge_at(ground, cell)?.size)
  expect if length <= 28 { depths == [500] } else { depths == [500, 400] }
}

test "an older book's second name for a gorge is no longer given, but its floor can be traced" {
  (deepest, second) = (at(-28, -46), at(-51, -31))
  ground = generate(5, Area.around(second, 60))
  expect gorge_at(ground, deepest)?.size == 429 and gorge_at(ground, second) is none
  expect trace_floor(ground, second).bounds.grown(4)
    == Area { left: -56, top: -41, right: -39, bottom: -26 }
}
