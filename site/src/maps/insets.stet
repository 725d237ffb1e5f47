// The small map that goes beside an entry in the travelogue.
import ../land/grid { Area, cell_meters }
import ../land/terrain { Seed, generate }
import ../landforms/older_craters { widen_older_crater }
import ../landforms/place { Place }
import ./contours { units_per_cell }
import ./figures
import ./scenery { Layer }

// It's `size` units square. `figure` and `scale_bar` are paths, and the bar is a kilometer long.
pub data Inset { size: Int, layers: List<Layer>, figure: Text, scale_bar: Text }

pub fn Inset.new(seed: Seed, written: Place) -> Inset {
  place = widen_older_crater(seed, written)
  frame = Area.around(place.bounds.middle(), max(11, place.bounds.span() / 2 + 3))
  ground = generate(seed, frame.grown(figures.margin))
  size = frame.width() * units_per_cell
  Inset {
    size,
    layers: scenery.paint(ground, frame),
    figure: figures.figure(ground, place, frame),
    scale_bar: "M24 {size - 36}v12h{1000 / cell_meters * units_per_cell}v-12",
  }
}
