// Finds room on the map for each name.
import ../land/grid { Area, Cell }
import ../landforms/place { Place }
import ../story/travelogue { Entry }

pub type Side = below | above | right | left

pub data Label { key name: Text, place: Place, side: Side }

// Each name takes the side of its mark where it meets the fewest marks and earlier names. There's
// a question mark at each spot that's `unnamed`.
pub fn arrange(entries: [Entry], unnamed: [Cell], scale: Int) -> List<Label> {
  var taken = entries.map(entry => Area.around(pixel_of(entry.place.spot, scale), 7))
    + unnamed.map(spot => Area.around(pixel_of(spot, scale), 9))
  var labels = List<Label>()
  for entry in entries {
    side = Side.all.min_by(choice => taken.count(box => box.meets(box_for(entry, choice, scale))))
      else panic("there are sides")
    taken.push(box_for(entry, side, scale))
    labels.push(Label { name: entry.name, place: entry.place, side })
  }

  labels
}

fn pixel_of(spot: Cell, scale: Int) -> Cell { Cell { x: spot.x * scale, y: spot.y * scale } }

// A guess at the pixels that the name will cover.
fn box_for(entry: Entry, side: Side, scale: Int) -> Area {
  (mark, width, height) = (pixel_of(entry.place.spot, scale), 8 * entry.name.char_count(), 16)
  (left, top) = match side {
    :below => (mark.x - width / 2, mark.y + 10)
    :above => (mark.x - width / 2, mark.y - 10 - height)
    :right => (mark.x + 12, mark.y - height / 2)
    :left => (mark.x - 12 - width, mark.y - height / 2)
  }

  Area { left, top, right: left + width, bottom: top + height }
}
