// Works through the land of a chart a patch at a time, so that the page can go on between them.
import ../land/grid { Area }
import ../land/terrain { Seed }
import ../story/travelogue { Entry }
import ./frame { Frame }
import ./leg { Leg }
import ./patches { Patch, Square, squares_for, views_near }

// `squares` are those that are left to do, with the next one last.
pub type Drafting { seed: Seed, views: List<Area>, squares: List<Square> }

pub fn Drafting.new(seed: Seed, frame: Frame, log: [Entry], legs: Map<Text, Leg>) -> Drafting {
  Drafting { seed, views: views_near(frame, log, legs), squares: squares_for(frame).reversed() }
}

// Draws the next patch that `land` lacks or has out of date. Returns false if there was none.
pub fn Drafting.draw_next(edit self, edit land: List<Patch>) -> Bool {
  while @squares.pop() is some(square) {
    parts = square.parts_of(@views)
    if land.any(patch => patch.square == square and patch.views == parts) { continue }
    land.retain(patch => patch.square != square)
    if parts.is_empty() { continue }
    land.push(Patch(@seed, square, parts))
    return true
  }

  false
}
