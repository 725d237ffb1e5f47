// Prints each place of the first country that's wholly inside an area, as a line of JSON.
//
//     stet run slow/places.stet -- LEFT TOP RIGHT BOTTOM
import json
import /site/src/land/grid { Area }
import /site/src/land/terrain { generate }
import /site/src/landforms/survey { reach }

const block_size = 256

fn main() -> u8 {
  [left, top, right, bottom] = Env.args().filter_map(word => word.to_int())[..] else return 2
  area = Area { left, top, right, bottom }
  for block in area.in_blocks(block_size) {
    (x, y) = (block.x * block_size, block.y * block_size)
    part =
      Area { left: x, top: y, right: x + block_size - 1, bottom: y + block_size - 1 }.within(area)
    for place in survey.survey(generate(2018, part.grown(reach)), part) {
      if area.covers(place.bounds) { Console.print(json.encode(place)) }
    }
  }

  0
}
