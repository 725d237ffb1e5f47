// Slow, plain searches for peaks and passes, written from the field guide. They have their own
// figures, so that a change to one of the survey's is noticed.
import ../land/grid { Area, Cell }
import ../land/ground { Ground }

fn distance(a: Cell, b: Cell) -> Int { max((a.x - b.x).abs(), (a.y - b.y).abs()) }

// Gives each peak's summit, its height, and the ground that has to be in view.
pub fn plain_peaks(ground: Ground, area: Area) -> List<(Cell, Int, Area)> {
  var peaks = List<(Cell, Int, Area)>()
  for summit in area.cells().filter(cell => ground.height(cell) >= 400) {
    (height, square) = (ground.height(summit), Area.around(summit, 7))
    near = square.cells()
    if near.min_by(cell => (-ground.height(cell), cell.y, cell.x)) == summit
        and near.all(cell => distance(cell, summit) < 7 or ground.height(cell) <= height - 80) {
      peaks.push((summit, height, square))
    }
  }

  peaks
}

// Whether the ground climbs 60 m in four steps both ways along this line, with no dip of over 10 m.
// With a `sign` of -1, it has to fall in the same way.
fn climbs(ground: Ground, from: Cell, east: Int, south: Int, sign: Int) -> Bool {
  [-4, -3, -2, -1, 1, 2, 3, 4].all(steps => {
    there = Cell { x: from.x + steps * east, y: from.y + steps * south }
    sign * (ground.height(there) - ground.height(from)) >= if steps.abs() == 4 { 60 } else { -10 }
  })
}

fn is_saddle(ground: Ground, cell: Cell) -> Bool {
  ground.height(cell) >= 150
    and [(1, 0), (1, 1), (0, 1), (1, -1)].any(
      ((east, south)) => climbs(ground, cell, east, south, 1)
        and climbs(ground, cell, south, -east, -1)
    )
}

// Gives the lowest saddle for 800 m each way, its height, and the ground that has to be in view.
pub fn plain_passes(ground: Ground, area: Area) -> List<(Cell, Int, Area)> {
  saddles = area.grown(8).cells().filter(cell => is_saddle(ground, cell))
  lowest_first = saddles.sorted_by(cell => (ground.height(cell), cell.y, cell.x))
  saddles
    .filter(
      cell => area.has(cell)
        and lowest_first.first_where(other => distance(other, cell) <= 8) == cell
    )
    .map(cell => (cell, ground.height(cell), Area.around(cell, 4)))
}
