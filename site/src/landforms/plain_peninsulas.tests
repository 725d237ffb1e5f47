// A slow, plain search for peninsulas, which digs every canal that the field guide allows.
import ../land/grid { Area, Cell }
import ../land/ground { Ground }

const sides = [Cell { x: -1, y: 0 }, Cell { x: 0, y: 1 }, Cell { x: 0, y: -1 }, Cell { x: 1, y: 0 }]

// The land at `start` once the canal is dug, or none if the two are more than `limit` cells across.
fn island(ground: Ground, start: Cell, canal: [Cell], limit: Int) -> Set<Cell>? {
  var land = Set.of([start]), bounds = Area.around(start, 0), done = 0
  for cell in canal { bounds = bounds.including(cell) }
  while done < land.size {
    cell = land.key_at(done)
    done += 1
    bounds = bounds.including(cell)
    if bounds.span() > limit { return none }
    for next in sides.map(side => cell.moved(side)) {
      if ground.height(next) > 0 and not canal.has(next) { land.add(next) }
    }
  }

  land
}

// Each straight line of up to six cells that crosses the mainland from shore to shore.
fn canals(ground: Ground, area: Area) -> List<(List<Cell>, Cell)> {
  var found = List<(List<Cell>, Cell)>()
  for start in area.cells() {
    for along in [Cell { x: 1, y: 0 }, Cell { x: 0, y: 1 }] {
      if ground.height(start) <= 0 or ground.height(start.moved(along, -1)) > 0 { continue }
      line = List.filled_by(7, steps => start.moved(along, steps))
      length = line.find_where(cell => ground.height(cell) <= 0) else continue
      if island(ground, start, [], 28) is none { found.push((line[..length], along)) }
    }
  }

  found
}

fn bank(ground: Ground, canal: [Cell], side: Cell, steps: Int) -> List<Cell> {
  canal.map(cell => cell.moved(side, steps)).filter(cell => ground.height(cell) > 0)
}

pub data Severed { canal: List<Cell>, side: Cell, head: Set<Cell>, has_spur: Bool }

// Every way to cut off a peninsula, however they overlap.
pub fn plain_cuts(ground: Ground, area: Area) -> List<Severed> {
  var cuts = List<Severed>()
  for (canal, along) in canals(ground, area) {
    for side in sides.filter(step => step.x * along.x + step.y * along.y == 0) {
      (near, far) = (bank(ground, canal, side, 1), bank(ground, canal, side, -1))
      for start in near {
        head = island(ground, start, canal, 15) else continue
        if head.size < 14 or head.size < 2 * canal.size * canal.size { continue }
        has_spur =
          not head.has(near[0]) or far.is_empty() or island(ground, far[0], canal, 15) is not none
        cuts.push(Severed { canal, side, head, has_spur })
      }
    }
  }

  cuts
}

// Gives the start of each peninsula's neck, its area, and the ground that has to be in view.
pub fn plain_peninsulas(ground: Ground, area: Area) -> List<(Cell, Int, Area)> {
  best_first = plain_cuts(ground, area.grown(30))
    .sorted_by(cut => (cut.has_spur, -cut.head.size, cut.canal[0].y, cut.canal[0].x, cut.side.x))

  var peninsulas = List<(Cell, Int, Area)>(), taken = Set<Cell>()
  for cut in best_first {
    land = cut.canal + cut.head.keys()
    var bounds = Area.around(land[0], 0)
    for cell in land { bounds = bounds.including(cell) }
    if area.has(land[0]) and not land.any(cell => taken.has(cell)) {
      peninsulas.push((land[0], cut.head.size, bounds.grown(1)))
    }

    taken.extend(land)
  }

  peninsulas.sorted_by(((start, _, _)) => (start.y, start.x))
}
