// A slow, plain search for gorges, written from the field guide.
import ../land/grid { Area, Cell }
import ../land/ground { Ground }

// Tries every pair of cells that face each other across this one.
fn plain_depth(ground: Ground, cell: Cell) -> Int {
  var depth = 0
  for (east, south, steps) in [(1, 0, 4), (0, 1, 4), (1, 1, 3), (1, -1, 3)] {
    for ahead in 1..=steps {
      for behind in 1..=steps {
        one = ground.height(Cell { x: cell.x + ahead * east, y: cell.y + ahead * south })
        other = ground.height(Cell { x: cell.x - behind * east, y: cell.y - behind * south })
        depth = max(depth, min(one, other))
      }
    }
  }

  depth
}

// The walled water that can be reached without going more than `radius` cells from `start`.
fn stretch(walled: Map<Cell, Int>, start: Cell, radius: Int) -> List<Cell> {
  var cells: List<Cell> = [start], done = 0
  while done < cells.size {
    for next in Area.around(cells[done], 1).cells() {
      if walled.has(next) and Area.around(start, radius).has(next) and not cells.has(next) {
        cells.push(next)
      }
    }

    done += 1
  }

  cells
}

// Gives each gorge's deepest point, its depth there, and the ground that has to be in view.
pub fn plain_gorges(ground: Ground, area: Area) -> List<(Cell, Int, Area)> {
  water = area.grown(27).cells().filter(cell => ground.height(cell) <= 0)
  walled =
    Map.of(water, cell => (cell, plain_depth(ground, cell))).filter((_, depth) => depth >= 150)

  var gorges = List<(Cell, Int, Area)>()
  for cell, depth in walled {
    if not area.has(cell) { continue }
    if stretch(walled, cell, 27).min_by(other => (-walled[other], other.y, other.x)) != cell {
      continue
    }

    var floor = Area.around(cell, 0)
    for other in stretch(walled, cell, 8) { floor = floor.including(other) }
    if floor.span() >= 6 { gorges.push((cell, depth, floor.grown(4))) }
  }

  gorges
}
