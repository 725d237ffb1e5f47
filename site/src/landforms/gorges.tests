import ./sketches { at, paper, sketch }

// Lays the rows across a river that runs south through a plain.
fn found(rows: Str) -> List<(Cell, Int)> {
  ground = sketch("......~......\n{rows}......~......")
  paper.cells().filter_map(cell => gorge_at(ground, cell)).map(place => (place.anchor, place.size))
}

test "a gorge is found once, and is as deep as its lower wall at the deepest point" {
  rows = "....32~24....\n".repeat(4) + "....52~29....\n" + "....32~24....\n"
  expect found(rows) == [(at(6, 5), 500)]
}

test "walls of even height make one gorge, and not one for each cell" {
  expect found(".....3~3.....\n".repeat(18)) == [(at(6, 1), 300)]
}

test "a gorge has to be 600 m long" {
  expect found(".....3~3.....\n".repeat(5)) == []
  expect found(".....3~3.....\n".repeat(6)).size == 1
}

test "a single cliff, a wide valley and a dry cleft aren't gorges" {
  expect found(each(".....9~1.....\n", ".9....~....9.\n", ".....9.9.....\n").repeat(10)) == []
}
