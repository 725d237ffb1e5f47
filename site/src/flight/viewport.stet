// The window onto the country. The page gives the map exactly this size, and doesn't measure it, so
// that what the turtle takes to be in view is what's drawn.
import vectors { vec2 }
import ../land/grid { Area, Cell }
import ./flight { Vector }

// Pixels to a cell.
pub type Scale = Int where 4 <= it <= 40

const title_height = 56

// On a narrow screen the travelogue is underneath, and this much of it shows if there's room.
const book_peek = 48

pub data Viewport {
  width: Int,
  height: Int,
  scale: Scale,
  speech_height: Int,
  notice_height: Int,
  is_beside_book: Bool,
  is_on_its_side: Bool,  // It's a phone, with a wide title bar and no room for the travelogue.
}

// Leaves room for the title, the turtle and the travelogue. A notice takes its room from the map
// alone, so that it moves nothing else.
pub fn Viewport.new(window: (Int, Int), has_notice: Bool = false) -> Viewport {
  // In any window of 640 by 300 or more, the speech ends on the screen, and the map holds 30 whole
  // cells each way, which is the widest landform with its shore.
  claim if window.0 >= 640 and window.1 >= 300 {
    title_height + result.notice_height + result.height + result.speech_height <= window.1
      and result.width <= window.0
      and min(result.width, result.height) >= 31 * result.scale
  }

  (window_width, window_height) = window
  (is_beside_book, is_short) = (window_width >= 900, window_height < 500)
  book_width = if is_beside_book { (window_width * 32 / 100).clamp(350, 500) } else { 0 }
  book_height = if is_beside_book or is_short { 0 } else { book_peek }
  width = window_width - book_width
  room = window_height - title_height - book_height

  // In a very short window the speech gives up room first, and then the map a little.
  full_speech = if width < 540 { 190 } else if is_short and width >= 700 { 104 } else { 148 }
  speech_height = (room - 180).clamp(72, full_speech)
  notice_height = if not has_notice { 0 } else if width < 540 { 84 } else { 48 }
  height = max(172, room - speech_height) - notice_height

  // The widest landform has to fit both ways, with some room to spare.
  scale = min(min(width, height) / 44, max(13, width / 100))
  Viewport {
    width,
    height,
    scale: scale.clamp(4, 40),
    speech_height,
    notice_height,
    is_beside_book,
    is_on_its_side: is_short and not is_beside_book and width >= 540,
  }
}

// Where the top left corner is when the geese are at `middle`, in pixels from the cell (0, 0).
pub fn Viewport.corner(self, middle: Vector) -> Vector {
  middle * F64(@scale) - vec2(F64(@width), F64(@height)) * 0.5
}

// The cells that are wholly in view.
pub fn Viewport.view(self, middle: Vector) -> Area {
  corner = @corner(middle)
  @view_from(corner.x.floor().to_int_clamped(), corner.y.floor().to_int_clamped())
}

fn Viewport.view_from(self, left: Int, top: Int) -> Area {
  // Each is drawn inside the viewport, even though the true corner may be a pixel further on.
  claim every cell: Cell {
    result.has(cell)
      == (left + 1 <= cell.x * @scale
        and (cell.x + 1) * @scale <= left + @width
        and top + 1 <= cell.y * @scale
        and (cell.y + 1) * @scale <= top + @height)
  }

  Area {
    left: left.floor_div(@scale) + 1,
    top: top.floor_div(@scale) + 1,
    right: (left + @width).floor_div(@scale) - 1,
    bottom: (top + @height).floor_div(@scale) - 1,
  }
}

// The point of the country that's drawn at this pixel.
pub fn Viewport.point_at(self, middle: Vector, pixel: Vector) -> Vector {
  (@corner(middle) + pixel) / F64(@scale)
}

test "the widest landform fits in the view on any screen" {
  window =
    each((320, 480), (390, 800), (640, 300), (844, 390), (900, 600), (1280, 800), (3840, 2160))
  view = Viewport(window).view(vec2(-7.3, 1000.9))
  expect min(view.width(), view.height()) >= 42 and view.span() <= 170
}
