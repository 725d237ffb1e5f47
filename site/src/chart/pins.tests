import vectors { vec2 }
import ../story/plain_words { plain_postscript }
import ../story/samples { everywhere, log_of, place_at }
import ../story/travelogue { Saved, Sighting }

fn log_at(spots: [(i8, i8)]) -> List<Entry> {
  List.filled_by(spots.size, index => {
    place = Place { ..place_at(index), spot: Cell { x: spots[index].0, y: spots[index].1 } }
    Entry { place, name: "Lake No. {index}", view: everywhere }
  })
}

fn frame_at(scale: F64) -> Frame {
  Frame { width: 871, height: 596, middle: vec2(0.3, -2.6), scale }
}

fn would_overlap(a: Vector, b: Vector, size: Int) -> Bool {
  max((a.x - b.x).abs(), (a.y - b.y).abs()) < F64(size)
}

test "each match is in one pin, which it would overlap, and no two pins do" (
  spots: List<(i8, i8)>,
) {
  (log, frame) = (log_at(spots), frame_at(each(0.01, 0.7, 2.3, 16.0)))
  matches = List.filled_by(log.size, index => index).filter(index => index % 3 != 1)
  pins = gather(log, matches, frame.scale)
  expect pins.flat_map(pin => pin.members).sorted() == matches
  for pin in pins {
    at = pin.at(log, frame)
    expect pins.count(other => would_overlap(other.at(log, frame), at, pin_size)) == 1
    for member in pin.members {
      expect would_overlap(frame.pixel_of(middle_of(log[member].place.spot)), at, spacing)
    }
  }
}

test "choosing a count zooms in on all of its places" (spots: List<(i8, i8)>) {
  (log, frame) = (log_at(spots), frame_at(each(0.01, 2.3, 15.0)))
  for pin in gather(log, List.filled_by(log.size, index => index), frame.scale) {
    close = pin.close_up(log, frame)
    expect frame.scale < close.scale <= closest
    expect pin.members.all(member => close.cells().has(log[member].place.spot))
  }
}

test "a name takes the first side that's clear, or is left off" {
  (log, frame) = (log_at([(0, 0), (4, 0), (2, 0), (8, 8), (8, 8), (26, 0)]), frame_at(16.0))
  pins = gather(log, [0, 1, 2, 3, 4, 5], frame.scale)
  offsets = names_for(pins, log, frame, []).map(name => {
    offset = middle_of(name.box.middle()) - frame.pixel_of(middle_of(log[name.member].place.spot))
    (name.member, (offset.x / 40.0).round(), (offset.y / 24.0).round())
  })

  expect offsets == [(0, -1.0, 0.0), (1, 1.0, 0.0), (2, 0.0, 1.0), (5, -1.0, 0.0)]
  expect names_for(pins, log, frame, [everywhere]) == []
}

test "a mark has a star just when its entry has" (rows: List<(Bool, u8)>) {
  var book = Travelogue(1)
  for index, (is_peak, size) in rows {
    place = place_at(index, if is_peak { :peak } else { :lake }, size % 4)
    book.record(Sighting { place, view: everywhere })
  }

  for index, entry in book.entries {
    expect starred(book).has(entry.place)
      == (plain_postscript(book.entries, index) else "").starts_with("★")
  }
}

expect width_of("富士👩‍👩‍👧") == width_of("banana") and width_of("Zoe\u{308}") == width_of("Zoe")
