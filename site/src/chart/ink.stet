// What a chart is drawn with. The page and the download each turn these into SVG.
import ../flight/flight { Vector }

pub const paper: Literal = "#f6ecd2"
pub const sepia: Literal = "#4a3a28"
pub const red: Literal = "#b83d29"

// A line's `width` is in pixels, however its path is scaled.
pub data Ink {
  role: Literal,
  path: Text,
  fill: Literal = "none",
  stroke: Literal = "none",
  width: F64 = 1.0,
  dashes: Literal = "none",
  is_contour: Bool = false,  // It shows a height or a depth, and not just where the land is.
}

// `at` is the middle of its baseline.
pub data Lettering { role: Literal, text: Text, at: Vector, size: Int }

pub fn xy(pixel: Vector) -> Text { "{pixel.x.round_to(1)} {pixel.y.round_to(1)}" }
