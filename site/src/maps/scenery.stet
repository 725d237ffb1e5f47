// Draws ground as if it were cut from layers of colored paper.
import extra/perlin { Noise }
import ../land/grid { Area, Cell }
import ../land/ground { Ground }
import ./contours { outline, to_units }

// How far the ground has to reach beyond what's drawn of it.
pub const margin = 3

// Each sheet of paper covers the ground that's above its level.
pub table Sheet | level: Int | color: Literal {
  deep          | -62        | "#5fa5b5"
  shelf         | -30        | "#74b8c1"
  shallows      | -11        | "#98d0cd"
  sand          | 0          | "#f1e3b4"
  meadow        | 14         | "#c9d895"
  pasture       | 48         | "#b1cc86"
  downs         | 95         | "#9bbf7b"
  foothills     | 155        | "#a9bd7a"
  moor          | 225        | "#c2c283"
  heath         | 305        | "#d6c48c"
  bracken       | 395        | "#dab683"
  scree         | 495        | "#cfa17b"
  crags         | 605        | "#bb9080"
  cliffs        | 725        | "#b49c9b"
  frost         | 855        | "#cfc5c6"
  snow          | 995        | "#ebe8ea"
  ice           | 1145       | "#ffffff"
}

pub const sea_color: Literal = "#5297ab"
const shadow_color: Literal = "#2a303a47"
const light_color: Literal = "#fffbe880"

// A filled path, which is moved down and to the right by `shift`.
pub data Layer { path: Text, color: Literal, shift: Int = 0 }

// The layers that go on top of the sea, from the bottom up.
pub fn paint(ground: Ground, frame: Area) -> List<Layer> {
  var layers = List<Layer>()
  for sheet in Sheet.all {
    path = outline(ground, sheet.level, frame)
    if path.is_empty() { break }
    if sheet.level >= 0 and sheet != :meadow {
      layers.push(Layer {
        path,
        color: shadow_color,
        shift: if 0 < sheet.level < 150 { 2 } else { 4 },
      })

      layers.push(Layer { path, color: light_color, shift: -1 })
    }

    layers.push(Layer { path, color: sheet.color })
  }

  layers + ornaments(ground, frame)
}

const woods = Noise { grid_spacing: 23.0, seed: 1, octaves: 2 }
const scatter = Noise { grid_spacing: 0.37, seed: 2 }

fn ornaments(ground: Ground, frame: Area) -> List<Layer> {
  var waves = "", oaks = "", pines = ""
  for cell in frame.grown(1).cells() {
    (x, y) = (F64(cell.x), F64(cell.y))
    luck = scatter.sample(x, y)
    match ground.height(cell) {
      depth if depth < -30 and luck > 0.6 and cell.x % 3 == 0 and cell.y % 3 == 0 =>
        waves.add("{move_near(cell, frame)}m-12 0q6 5 12 0q6 5 12 0q-6 9-12 3q-6 6-12-3z")
      24..=150 if is_wooded(cell, luck) =>
        oaks.add("{move_near(cell, frame)}m-6 0a6 6 0 1 1 12 0a6 6 0 1 1-12 0z")
      151..=330 if is_wooded(cell, luck) => pines.add("{move_near(cell, frame)}m0-9l6 15h-12z")
      else => continue
    }
  }

  [
    Layer { path: waves, color: "#ffffff55" },
    Layer { path: oaks + pines, color: shadow_color, shift: 2 },
    Layer { path: oaks, color: "#6a9f63" },
    Layer { path: pines, color: "#4f8465" },
  ]
}

// A wood thins out toward its edges.
fn is_wooded(cell: Cell, luck: F64) -> Bool {
  luck < 0.55 and woods.sample(F64(cell.x), F64(cell.y)) > 0.42 + 0.25 * luck
}

fn move_near(cell: Cell, frame: Area) -> Text {
  (x, y) = (F64(cell.x), F64(cell.y))
  across = to_units(F64(cell.x - frame.left) + 0.35 * scatter.sample(x + 0.5, y))
  down = to_units(F64(cell.y - frame.top) + 0.35 * scatter.sample(x, y + 0.5))
  "M{across} {down}"
}

test "a plain is covered by every sheet below it, and by none above" {
  frame = Area.around(Cell { x: 0, y: 0 }, 2)
  colors = paint(Ground(frame.grown(margin), _ => 14), frame).map(layer => layer.color)
  expect Sheet.all.filter(sheet => colors.has(sheet.color)) == [:deep, :shelf, :shallows, :sand]
}
