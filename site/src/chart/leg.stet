// A stretch of one window's flight, as the chart remembers it. A leg only ever grows.
import crc
import json { Json }
import ../flight/flight { Vector }
import ../land/grid { Area, cell_meters }

// Meters east and south of the corner of the cell (0, 0).
pub type Point = (Int, Int)

pub fn point_of(position: Vector) -> Point {
  meters = position * F64(cell_meters)
  (meters.x.round().to_int_clamped(), meters.y.round().to_int_clamped())
}

// How many cells the geese can move each way before anything more has to be written.
pub type Slack = Int where 0 <= it <= 3

pub data Stroke { is_flight_back: Bool, points: List<Point> }
Stroke is Json

// Each stroke begins where the one before it ends.
pub data Leg { views: List<Area> = [], strokes: List<Stroke> = [] }
Leg is Json { is_saved = true }

// Returns whether the leg has grown.
pub fn Leg.see(edit self, view: Area, slack: Slack) -> Bool {
  // Nothing is charted but the view, and no more than 300 m at its edge is left off.
  claim @views == if result { old @views + [view] } else { old @views }
  claim any charted in @views {
    charted.left <= view.left + 3
      and charted.top <= view.top + 3
      and charted.right >= view.right - 3
      and charted.bottom >= view.bottom - 3
  }

  claim @strokes == old @strokes

  if @views.last() is some(last) and last.covers(view.grown(-slack)) { return false }
  @views.push(view)
  true
}

// Returns whether the leg has grown.
pub fn Leg.pass(edit self, point: Point, is_flight_back: Bool, slack: Slack) -> Bool {
  // The route ends where the geese are, or else it's unchanged and ends within 300 m each way.
  claim if result {
    @end() == point and @strokes[@strokes.size - 1].is_flight_back == is_flight_back
  } else {
    @strokes == old @strokes
      and @end() is some((x, y))
      and -300 <= x - point.0 <= 300
      and -300 <= y - point.1 <= 300
  }

  claim @views == old @views

  end = @end() else {
    @strokes.push(Stroke { is_flight_back, points: [point] })
    return true
  }

  if max((point.0 - end.0).abs(), (point.1 - end.1).abs()) <= slack * cell_meters { return false }
  edit stroke = @strokes[@strokes.size - 1]
  if stroke.is_flight_back == is_flight_back {
    stroke.points.push(point)
  } else {
    @strokes.push(Stroke { is_flight_back, points: [end, point] })
  }

  true
}

fn Leg.end(self) -> Point? { (try @strokes.last()).points.last() }

pub fn Leg.size(self) -> Int { @views.size + @strokes.sum(stroke => stroke.points.size) }

// A new leg, which begins where this one ends.
pub fn Leg.sequel(self) -> Leg {
  Leg { strokes: [Stroke { is_flight_back: false, points: [@end() else return Leg {}] }] }
}

// It begins with a checksum, since one wrong digit would chart ground that he has never seen.
pub fn Leg.to_text(self) -> Text {
  body = json.encode(self)
  "{crc.crc32(0, body)} {body}"
}

pub fn Leg.from_text(text: Str) -> Leg? {
  (checksum, some(body)) = text.cut(' ') else return none
  if checksum != "{crc.crc32(0, body)}" { return none }
  json.try_decode<Leg>(body)
}
