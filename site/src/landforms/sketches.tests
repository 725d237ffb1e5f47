import ../land/grid { Area, Cell }
import ../land/ground { Ground }

// The cells in which the tests draw their sketches.
pub const paper = Area { left: -2, top: -2, right: 32, bottom: 20 }

// Makes ground from a drawing whose top left corner is at (0, 0). `~` is water, `.` is low land,
// and a digit is that many hundreds of meters. The drawing's edges carry on outward.
pub fn sketch(drawing: Str) -> Ground {
  rows = drawing.lines()
  Ground(paper.grown(32), cell => {
    row = rows[cell.y.clamp(0, rows.size - 1)]
    match row[cell.x.clamp(0, row.size - 1)] {
      '~' => -10
      '.' => 10
      digit => Int(digit - '0') * 100
    }
  })
}

pub fn at(x: Int, y: Int) -> Cell { Cell { x, y } }
