// Makes up the country. A height depends only on the seed and the cell, so the land is the same
// however it's reached. Nothing but heights leaves this file: the turtle has to find the landforms
// for himself.
import extra/perlin { CellularNoise, Noise }
import ./grid { Area, Cell }
import ./ground { Ground }

pub type Seed = u32

pub fn generate(seed: Seed, area: Area) -> Ground {
  country = Country(seed)
  Ground(area, cell => country.height(cell))
}

type Country {
  coasts: Noise,
  ranges: Noise,
  ridges: Noise,
  rivers: Noise,
  roughness: Noise,
  landmarks: CellularNoise,
}

fn Country.new(seed: Seed) -> Country {
  base = u64(seed) * 1000
  Country {
    coasts: Noise { grid_spacing: 84.0, seed: base, octaves: 5, gain: 0.56 },
    ranges: Noise { grid_spacing: 130.0, seed: base + 100 },
    ridges: Noise { grid_spacing: 30.0, seed: base + 200, octaves: 3, gain: 0.42 },
    rivers: Noise { grid_spacing: 150.0, seed: base + 300, octaves: 2, gain: 0.35 },
    roughness: Noise { grid_spacing: 17.0, seed: base + 400, octaves: 2, gain: 0.4 },
    landmarks: CellularNoise { grid_spacing: 58.0, seed: base + 500 },
  }
}

fn Country.height(self, cell: Cell) -> Int {
  (x, y) = (F64(cell.x), F64(cell.y))

  // Rivers and landmarks are laid out on a crumpled sheet, so that they wander and aren't round.
  bent_x = x + 2.8 * @roughness.sample(x, y)
  bent_y = y + 2.8 * @roughness.sample(x + 500.0, y - 500.0)
  carved = @carve_river(@relief(x, y), bent_x, bent_y)
  @add_landmark(carved, bent_x, bent_y).round().to_int_clamped()
}

// Seas and plains, with ranges of mountains that rise inland.
fn Country.relief(self, x: F64, y: F64) -> F64 {
  land = @coasts.sample(x, y) + 0.13
  range = ramp(@ranges.sample(x, y), -0.5, 0.9) * ramp(land, 0.0, 0.4)
  mountain = 0.5 + 0.6 * @ridges.sample(x, y)
  land * 300.0 + range * (120.0 + 1300.0 * mountain * mountain)
}

// A river runs where its noise crosses zero, and cuts down to the water through anything.
fn Country.carve_river(self, height: F64, x: F64, y: F64) -> F64 {
  here = @rivers.sample(x, y)
  if here.abs() > 0.2 { return height }

  slope = (@rivers.sample(x + 1.0, y) - here).hypot(@rivers.sample(x, y + 1.0) - here)
  from_bank = here.abs() / max(slope, 0.004) - 0.95
  valley = min(height, from_bank * 16.0)
  blend(valley, height, ramp(from_bank, 0.0, 3.6))
}

fn Country.add_landmark(self, height: F64, x: F64, y: F64) -> F64 {
  site = @landmarks.sample(x, y)
  size = F64(site.id % 101) / 100.0
  shaped = match site.id % 13 {
    0..=1 => volcano(height, site.distance / (9.0 + 6.0 * size), 380.0 + 480.0 * size)
    2..=4 => basin(height, site.distance, [3.0 + 6.0 * size])
    5..=8 => basin(height, site.distance, [6.5 + 4.0 * size, 1.6 + 2.6 * size])
    9 => basin(height, site.distance, [10.0 + 1.5 * size, 5.6 + 1.4 * size, 1.5 + 1.2 * size])
    else => height
  }

  // A landmark fades out toward its neighbor's ground, or there would be a cliff between them.
  blend(height, shaped, ramp(site.second_distance - site.distance, 0.0, 10.0))
}

// `distance` is 1 at the foot of the cone.
fn volcano(height: F64, distance: F64, rise: F64) -> F64 {
  cone = 1.0 - ramp(distance, 0.0, 1.0)
  vent = 1.0 - ramp(distance, 0.0, 0.36)
  height + rise * (cone - 0.7 * vent)
}

// `shores` are the radii at which land and water change places, from the outermost in.
fn basin(height: F64, distance: F64, shores: [F64]) -> F64 {
  var inland = distance - shores[0]
  for index, radius in shores[1..] {
    inland = if index % 2 == 0 {
      max(inland, radius - distance)
    } else {
      min(inland, distance - radius)
    }
  }

  // Basins are only dug in land, since one in the sea would be a ring with nothing round it.
  weight = (1.0 - ramp(distance - shores[0], 0.0, 7.0)) * ramp(height, -45.0, -5.0)
  blend(height, inland * 15.0, weight)
}

// Rises smoothly from 0 at `low` to 1 at `high`.
fn ramp(value: F64, low: F64, high: F64) -> F64 {
  share = ((value - low) / (high - low)).clamp(0.0, 1.0)
  share * share * (3.0 - 2.0 * share)
}

fn blend(from: F64, to: F64, share: F64) -> F64 { from + (to - from) * share }
