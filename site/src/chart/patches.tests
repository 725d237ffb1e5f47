import ../land/terrain
import ../maps/paths { is_inside, numbers_in }

data Glance { x: i8, y: i8, radius: u8 }

fn Glance.view(self) -> Area { Area.around(Cell { x: @x, y: @y }, @radius % 60) }

test "a patch's mask has just the cells that have been in view" (
  glances: List<Glance>,
  x: i8,
  y: i8,
) {
  (cell, views, step) = (Cell { x, y }, glances.map(glance => glance.view()), each(1, 4))
  square = Square { step, position: cell.block(step * soundings_across) }
  inside = Cell { x: cell.x - square.area().left, y: cell.y - square.area().top }
  is_shown = numbers_in(Patch(2018, square, square.parts_of(views)).mask).chunks(5).any(part => {
    0.0 <= F64(inside.x) - part[0] < part[2] and 0.0 <= F64(inside.y) - part[1] < part[3]
  })

  expect is_shown == views.any(view => view.has(cell))
}

test "only cells that have been in view are sounded" (glances: List<Glance>) {
  views = glances.map(glance => glance.view())
  for sounded in cells_to_sound(Area.around(Cell { x: 0, y: 0 }, 12), each(1, 4, 64), views) {
    if sounded is some(cell) { expect views.any(view => view.has(cell)) }
  }
}

test "at a close zoom, a patch has the map's own contours, right into its margin" {
  square = Square { step: 1, position: Cell { x: 0, y: -1 } }
  patch = Patch(2018, square, square.parts_of([Area.around(Cell { x: 0, y: 0 }, 100)]))
  ground = terrain.generate(2018, square.area().grown(margin))
  expect patch.inks[1..].map(ink => ink.path)
    == Sheet.all
      .map(sheet => outline(ground, sheet.level, square.area()))
      .filter(path => path != "")
}

test "Lake Copperstow is water with an island in it, even when it's drawn more coarsely" {
  square = Square { step: each(1, 2), position: Cell { x: 0, y: -1 } }
  patch =
    Patch(2018, square, square.parts_of([Area { left: -20, top: -26, right: 45, bottom: 18 }]))
  coast = patch.inks.first_where(ink => ink.role == "coast") else panic("there's no coast")
  is_land = [-2, -9, -14, -20].map(y => {
    is_inside(
      coast.path,
      19.5 / square.ink_scale(),
      (F64(y - square.area().top) + 0.5) / square.ink_scale(),
    )
  })

  expect is_land == [true, false, true, false]
}

test "soundings are never more than two and a half pixels apart, unless they're every cell" {
  frame = Frame { width: 871, height: 596, middle: vec2(-7.0, 3.0), scale: each(16.0, 1.2, 0.002) }
  squares = squares_for(frame)
  expect squares[0].step == 1 or F64(squares[0].step) * frame.scale < 2.5
  expect squares.size <= 16 * 11
}

test "from afar, a mask is rounded to a quarter of a sounding, and views that overlap are joined" {
  views = List.filled_by(1000, x => Area { left: x + 20, top: 17, right: x + 85, bottom: 61 })
  square = Square { step: 64, position: Cell { x: 0, y: 0 } }
  expect mask(square, square.parts_of(views)) == "M16 16h1072v48h-1072z"
}
