// The window onto the country. The page gives the map exactly this size, and doesn't measure it, so
// that what the turtle takes to be in view is what's drawn. A style that has to agree with these
// sizes goes by a class that's set from a Viewport, and not by a number of its own.
import vectors { vec2 }
import ../land/grid { Area, Cell }
import ./flight { Vector }

// Pixels to a cell.
pub type Scale = Int where 4 <= it <= 40

// A window at least this wide has the travelogue beside the map, with this share of its width.
const spread_width = 900
const book_percent = 32
const least_book_width = 350
const most_book_width = 500

// Otherwise the travelogue is underneath, and this much of it shows unless the window is short.
const book_peek = 48

// A window is short, or a map narrow, if it's under this size.
const short_height = 500
const narrow_width = 540

pub const title_height = 56
const usual_notice_height = 48
const narrow_notice_height = 84

// His words take more lines under a narrow map. In a short window they get fewer, if the map is
// wide enough for that.
const usual_speech_height = 148
const narrow_speech_height = 190
const wide_speech_height = 104
const wide_width = 700

// In a very short window the speech gives up room first, and then the map a little.
const least_speech_height = 72
const wanted_map_height = 180
const least_map_height = 172

// The widest landform has to fit both ways, with some room to spare. On a large map the cells grow
// beyond their usual size, so that there aren't too many to survey.
const least_cells_across = 44
const most_cells_across = 100
const usual_scale = 13

pub data Viewport {
  width: Int,
  height: Int,
  scale: Scale,
  speech_height: Int,
  notice_height: Int,
  is_beside_book: Bool,
  is_short: Bool,
  is_narrow: Bool,
}

// Leaves room for the title, the turtle and the travelogue. A notice takes its room from the map
// alone, so that it moves nothing else.
pub fn Viewport.new(window: (Int, Int), has_notice: Bool = false) -> Viewport {
  // In any window of 640 by 300 or more, the speech ends on the screen, and the map holds 30 whole
  // cells each way, which is the widest landform with its shore.
  claim if window.0 >= 640 and window.1 >= 300 {
    title_height + result.notice_height + result.height + result.speech_height <= window.1
      and result.width <= window.0
      and min(result.width, result.height) >= 31 * result.scale
  }

  (window_width, window_height) = window
  (is_beside_book, is_short) = (window_width >= spread_width, window_height < short_height)
  book_width = (window_width * book_percent / 100).clamp(least_book_width, most_book_width)
  width = if is_beside_book { window_width - book_width } else { window_width }
  is_narrow = width < narrow_width

  book_height = if is_beside_book or is_short { 0 } else { book_peek }
  room = window_height - title_height - book_height
  speech_height =
    (room - wanted_map_height).clamp(least_speech_height, full_speech_height(width, is_short))
  notice_height = if has_notice { notice_height_over(width) } else { 0 }
  height = max(least_map_height, room - speech_height) - notice_height

  scale = scale_for(width, height)
  Viewport {
    width,
    height,
    scale,
    speech_height,
    notice_height,
    is_beside_book,
    is_short,
    is_narrow,
  }
}

fn full_speech_height(width: Int, is_short: Bool) -> Int {
  if width < narrow_width { return narrow_speech_height }
  if is_short and width >= wide_width { wide_speech_height } else { usual_speech_height }
}

fn notice_height_over(width: Int) -> Int {
  if width < narrow_width { narrow_notice_height } else { usual_notice_height }
}

fn scale_for(width: Int, height: Int) -> Scale {
  wanted = max(usual_scale, width / most_cells_across)
  min(wanted, min(width, height) / least_cells_across).clamp(4, 40)
}

// It's a phone, with a wide title bar and no room for the travelogue.
pub fn Viewport.is_on_its_side(self) -> Bool {
  @is_short and not @is_beside_book and not @is_narrow
}

// The speech has had to give up so much room that it's lower than any of its full heights.
pub fn Viewport.is_speech_squeezed(self) -> Bool { @speech_height < wide_speech_height }

// Where the top left corner is when the geese are at `middle`, in pixels from the cell (0, 0).
pub fn Viewport.corner(self, middle: Vector) -> Vector {
  middle * F64(@scale) - vec2(F64(@width), F64(@height)) * 0.5
}

// The cells that are wholly in view.
pub fn Viewport.view(self, middle: Vector) -> Area {
  corner = @corner(middle)
  @view_from(corner.x.floor().to_int_clamped(), corner.y.floor().to_int_clamped())
}

fn Viewport.view_from(self, left: Int, top: Int) -> Area {
  // Each is drawn inside the viewport, even though the true corner may be a pixel further on.
  claim every cell: Cell {
    result.has(cell)
      == (left + 1 <= cell.x * @scale
        and (cell.x + 1) * @scale <= left + @width
        and top + 1 <= cell.y * @scale
        and (cell.y + 1) * @scale <= top + @height)
  }

  Area {
    left: left.floor_div(@scale) + 1,
    top: top.floor_div(@scale) + 1,
    right: (left + @width).floor_div(@scale) - 1,
    bottom: (top + @height).floor_div(@scale) - 1,
  }
}

// The point of the country that's drawn at this pixel.
pub fn Viewport.point_at(self, middle: Vector, pixel: Vector) -> Vector {
  (@corner(middle) + pixel) / F64(@scale)
}

test "the widest landform fits in the view on any screen" {
  window =
    each((320, 480), (390, 800), (640, 300), (844, 390), (900, 600), (1280, 800), (3840, 2160))
  view = Viewport(window).view(vec2(-7.3, 1000.9))
  expect min(view.width(), view.height()) >= 42 and view.span() <= 170
}
