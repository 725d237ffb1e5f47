import ../land/grid { Area, Cell }
import ../landforms/place { Kind, Place }
import ./travelogue { Entry }

pub const everywhere = Area { left: -1000, top: -1000, right: 1000, bottom: 1000 }

// A place that covers the nine cells round (x, 0).
pub fn place_at(x: Int, kind: Kind = :lake, size: Int = 20) -> Place {
  anchor = Cell { x, y: 0 }
  Place { kind, anchor, spot: anchor, bounds: Area.around(anchor, 1), size }
}

// A log of places that lie in a row toward the east, ten cells apart.
pub fn log_of(rows: [(Str, Kind, Int)]) -> List<Entry> {
  List.filled_by(rows.size, index => {
    (name, kind, size) = rows[index]
    Entry { place: place_at(index * 10, kind, size), name, view: everywhere }
  })
}
