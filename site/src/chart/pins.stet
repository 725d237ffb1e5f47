// Puts the book's places on the chart, with their names where there's room.
import unicode
import ../flight/flight { Vector, middle_of }
import ../land/grid { Area, Cell }
import ../landforms/place { Kind, Place }
import ../story/standing { is_greatest, standing_of }
import ../story/travelogue { Entry, Travelogue }
import ../story/wishes { record_holder }
import ./frame { Frame, closest }
import ./furniture { border }

// A mark or a count fits in a square of this many pixels.
pub const pin_size = 28

// Positions are rounded, which may lose a pixel.
const spacing = pin_size + 1

// A mark, or a count if it has several members, which are positions in the log. It's drawn at the
// spot of the first, and `pixel` is how far that is from the cell (0, 0).
pub data Pin { pixel: Cell, members: List<Int> }

spec fn are_apart(a: Cell, b: Cell) -> Bool {
  a.x - b.x > pin_size or b.x - a.x > pin_size or a.y - b.y > pin_size or b.y - a.y > pin_size
}

// It doesn't depend on what part of the chart shows, so panning never regroups anything.
pub fn gather(log: [Entry], matches: [Int], scale: F64) -> List<Pin> {
  // Every match is on the chart exactly once, and nothing else is.
  claim every place: Int {
    result.sum(pin => pin.members.count(member => member == place))
      == matches.count(member => member == place)
  }

  claim every pin in result { not pin.members.is_empty() }
  claim every later in 0..result.size {
    every earlier in 0..later { are_apart(result[earlier].pixel, result[later].pixel) }
  }

  var pins = List<Pin>(), by_block = Map<Cell, Int>()
  for member in matches {
    invariant is_indexed(pins, by_block)

    pixel = rounded(middle_of(log[member].place.spot) * scale)
    if pin_near(pixel, pins, by_block) is some(index) {
      pins[index].members.push(member)
    } else {
      by_block[pixel.block(spacing)] = pins.size
      pins.push(Pin { pixel, members: [member] })
    }
  }

  pins
}

spec fn is_indexed(pins: [Pin], by_block: Map<Cell, Int>) -> Bool {
  every index in 0..pins.size { by_block.get(pins[index].pixel.block(spacing)) == index }
}

// A block is too small for two pins, and one that would overlap is in this block or next to it.
fn pin_near(pixel: Cell, pins: [Pin], by_block: Map<Cell, Int>) -> Int? {
  claim if result is none and is_indexed(pins, by_block) {
    every pin in pins { are_apart(pin.pixel, pixel) }
  }

  block = pixel.block(spacing)
  for y in block.y - 1..=block.y + 1 {
    for x in block.x - 1..=block.x + 1 {
      invariant if is_indexed(pins, by_block) {
        every pin in pins {
          not pin.pixel.block(spacing).is_before(Cell { x, y }) or are_apart(pin.pixel, pixel)
        }
      }

      index = by_block.get(Cell { x, y }) else continue
      if Area.around(pixel, spacing - 1).has(pins[index].pixel) { return index }
    }
  }

  none
}

fn rounded(pixel: Vector) -> Cell {
  Cell { x: pixel.x.round().to_int_clamped(), y: pixel.y.round().to_int_clamped() }
}

pub fn Pin.at(self, log: [Entry], frame: Frame) -> Vector {
  frame.pixel_of(middle_of(log[@members[0]].place.spot))
}

pub fn Pin.is_in(self, log: [Entry], frame: Frame) -> Bool {
  Area { left: 0, top: 0, right: frame.width, bottom: frame.height }.has(rounded(@at(log, frame)))
}

// The font size at which a count fits in its pin.
pub fn Pin.digit_size(self) -> Int { min(14, 42 / "{@members.size}".size) }

// Shows all of a count's places, and is at least twice as close.
pub fn Pin.close_up(self, log: [Entry], frame: Frame) -> Frame {
  var area = Area.around(log[@members[0]].place.spot, 0)
  for member in @members { area = area.including(log[member].place.spot) }
  fitted = Frame.fitted(area, frame.width, frame.height)
  Frame { ..fitted, scale: max(fitted.scale, min(closest, 2.0 * frame.scale)) }
}

// The places whose entries have a star.
pub fn starred(book: Travelogue) -> List<Place> {
  claim every entry in book.entries {
    result.has(entry.place) == is_greatest(entry.place, book.entries)
  }

  var places = List<Place>()
  for kind in Kind.all {
    holder = record_holder(book.entries, kind) else continue
    if standing_of(holder.place, book.entries) is :greatest(_) { places.push(holder.place) }
  }

  places
}

pub const name_size = 13
const name_height = 16

// A slanted letter may lean this many pixels out of its box.
const overhang = 2

// It's stretched or squeezed to the width of its box, so that it fits in any font.
pub data Name { key member: Int, text: Text, box: Area }

pub fn Name.baseline(self) -> Int { @box.bottom - 4 }

// Each lone mark is named on its first side that's clear of the border, of all that's `taken`, and
// of the pins and the other names.
pub fn names_for(pins: [Pin], log: [Entry], frame: Frame, take taken: List<Area>) -> List<Name> {
  claim every later in 0..result.size {
    every earlier in 0..later { not result[earlier].box.meets(result[later].box) }
  }

  claim every name in result { name.text == log[name.member].name }

  sheet = Area { left: 0, top: 0, right: frame.width, bottom: frame.height }.grown(-border)
  for pin in pins {
    taken.push(Area.around(rounded(pin.at(log, frame)), pin_size / 2))
  }

  var names = List<Name>()
  for pin in pins {
    invariant every name in names { taken.has(name.box) and name.text == log[name.member].name }

    [member] = pin.members[..] else continue
    text = log[member].name
    box = sides(rounded(pin.at(log, frame)), width_of(text)).first_where(
      side => sheet.covers(side) and not taken.any(other => other.meets(side.grown(overhang)))
    ) else continue
    taken.push(box)
    names.push(Name { member, text, box })
  }

  names
}

fn sides(mark: Cell, width: Int) -> List<Area> {
  (gap, half) = (pin_size / 2 + overhang + 1, name_height / 2)
  corners = [
    (gap, -half),
    (-gap - width, -half),
    (-width / 2, gap),
    (-width / 2, -gap - name_height),
  ]
  corners.map(((across, down)) => {
    (left, top) = (mark.x + across, mark.y + down)
    Area { left, top, right: left + width, bottom: top + name_height }
  })
}

fn width_of(name: Str) -> Int {
  // A given name may have characters that are twice as wide, or that join the one before.
  var hundredths = 51 * (unicode.display_width(name) - name.char_count())
  for c in name.chars {
    hundredths += match c {
      ' ' | '.' | '’' | 'f' | 'i' | 'j' | 'l' | 't' => 29
      'r' | 's' | 'I' => 40
      'm' | 'w' | 'M' | 'W' => 78
      'A'..='Z' => 67
      else => 51
    }
  }

  hundredths * name_size / 100
}
