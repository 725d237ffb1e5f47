// Helpers for the tests that read an SVG path.

pub fn numbers_in(text: Str) -> List<F64> {
  var spaced = ""
  for c in text.chars {
    spaced.push_char(if c is '0'..='9' | '.' | '-' { c } else { ' ' })
  }

  spaced.words().list().filter_map(word => word.to_float())
}

pub fn loop_count(path: Str) -> Int { path.bytes.count(byte => byte == 'M') }

// Whether a line due west from the point crosses the path an odd number of times. Each of the
// path's curves is taken to be straight.
pub fn is_inside(path: Str, x: F64, y: F64) -> Bool {
  var crossings = 0
  for closed in path.split('M') {
    if closed.is_empty() { continue }
    ends = closed.split('Q').list().map(curve => {
      numbers = numbers_in(curve)
      (numbers[numbers.size - 2], numbers[numbers.size - 1])
    })

    for index in 1..ends.size {
      (from, to) = (ends[index - 1], ends[index])
      if (from.1 > y) != (to.1 > y)
          and from.0 + (to.0 - from.0) * (y - from.1) / (to.1 - from.1) < x {
        crossings += 1
      }
    }
  }

  crossings % 2 == 1
}
