// Makes up the country. A height depends only on the seed and the cell, so the land is the same
// however it's reached. Nothing but heights leaves this file: the turtle has to find the landforms
// for himself.
import random
import extra/perlin { Noise }
import ./grid { Area, Cell, sides_and_corners }
import ./ground { Ground }
import ./shapes { Landmark, Shape, blend, ramp }

pub type Seed = u32

// Each square block of this size has at most one landmark.
const landmark_spacing = 46

pub fn generate(seed: Seed, area: Area) -> Ground {
  country = Country(seed)
  landmarks = country.landmarks(blocks_near(area))
  Ground(area, cell => country.height(cell, landmarks))
}

// Gives the heights of scattered cells.
pub type Sounder { country: Country, landmarks: Map<Area, List<Landmark>> = Map() }

pub fn Sounder.new(seed: Seed) -> Sounder { Sounder { country: Country(seed) } }

pub fn Sounder.height(edit self, cell: Cell) -> Int {
  blocks = blocks_near(Area.around(cell, 0))
  if not @landmarks.has(blocks) { @landmarks[blocks] = @country.landmarks(blocks) }
  @country.height(cell, @landmarks[blocks])
}

// The blocks whose landmarks may reach into the area.
fn blocks_near(area: Area) -> Area { area.grown(landmark_spacing / 2).blocks(landmark_spacing) }

type Country {
  seed: Seed,
  coasts: Noise,
  ranges: Noise,
  ridges: Noise,
  rivers: Noise,
  roughness: Noise,
}

fn Country.new(seed: Seed) -> Country {
  base = u64(seed) * 1000
  Country {
    seed,
    coasts: Noise { grid_spacing: 84.0, seed: base, octaves: 5, gain: 0.56 },
    ranges: Noise { grid_spacing: 130.0, seed: base + 100 },
    ridges: Noise { grid_spacing: 30.0, seed: base + 200, octaves: 3, gain: 0.42 },
    rivers: Noise { grid_spacing: 150.0, seed: base + 300, octaves: 2, gain: 0.35 },
    roughness: Noise { grid_spacing: 17.0, seed: base + 400, octaves: 2, gain: 0.4 },
  }
}

fn Country.height(self, cell: Cell, landmarks: [Landmark]) -> Int {
  (x, y) = (F64(cell.x), F64(cell.y))

  // Rivers and landmarks are laid out on a crumpled sheet, so that they wander and aren't round.
  bent_x = x + 2.8 * @roughness.sample(x, y)
  bent_y = y + 2.8 * @roughness.sample(x + 500.0, y - 500.0)
  var height = @carve_river(@relief(x, y), bent_x, bent_y)
  for landmark in landmarks { height = landmark.stamp(height, bent_x, bent_y) }
  height.round().to_int_clamped()
}

// Seas and plains, with ranges of mountains that rise inland.
fn Country.relief(self, x: F64, y: F64) -> F64 {
  land = @coasts.sample(x, y) + 0.17
  range = ramp(@ranges.sample(x, y), -0.5, 0.9) * ramp(land, 0.0, 0.4)
  mountain = 0.5 + 0.6 * @ridges.sample(x, y)
  land * 300.0 + range * (120.0 + 1300.0 * mountain * mountain)
}

// A river runs where its noise crosses zero, and cuts down to the water through anything.
fn Country.carve_river(self, height: F64, x: F64, y: F64) -> F64 {
  here = @rivers.sample(x, y)
  if here.abs() > 0.2 { return height }

  slope = (@rivers.sample(x + 1.0, y) - here).hypot(@rivers.sample(x, y + 1.0) - here)
  from_bank = here.abs() / max(slope, 0.004) - 0.95
  valley = min(height, from_bank * 16.0)
  blend(valley, height, ramp(from_bank, 0.0, 3.6))
}

fn Country.landmarks(self, blocks: Area) -> List<Landmark> {
  blocks.cells().filter_map(block => @landmark(block))
}

fn Country.landmark(self, block: Cell) -> Landmark? {
  var dice = dice_for(@seed, block)
  x = F64(block.x * landmark_spacing + 13 + dice.below(20))
  y = F64(block.y * landmark_spacing + 13 + dice.below(20))
  size = dice.float()
  if @relief(x, y) < 15.0 { return @headland_near(x, y, 2.8 + 2.0 * size) }

  shape: Shape = match dice.below(20) {
    0..=1 => :volcano(9.0 + 6.0 * size, 380.0 + 480.0 * size)
    2..=5 => :basin([3.0 + 6.0 * size])
    6..=11 => :basin([6.0 + 4.0 * size, 1.6 + 2.8 * size])
    12 => :basin([9.5 + 1.5 * size, 5.4 + 1.4 * size, 1.4 + 1.4 * size])
    13..=16 => :twin_hills(dice.float() * 180.0, 320.0 + 500.0 * size)
    else => return none
  }

  Landmark { x, y, shape }
}

// A knob of land that's tied to the shore, if there's one in reach.
fn Country.headland_near(self, x: F64, y: F64, radius: F64) -> Landmark? {
  for step in sides_and_corners {
    length = 11.0 / F64(step.x).hypot(F64(step.y))
    (east, south) = (F64(step.x) * length, F64(step.y) * length)
    if @relief(x + east, y + south) > 20.0 {
      return Landmark { x, y, shape: :headland(radius, east, south) }
    }
  }

  none
}

// Random numbers that are always the same for this cell of this country.
pub fn dice_for(seed: Seed, cell: Cell) -> random.Rng {
  random.stream(i128(cell.x) * 0x1_0000_0000 + i128(seed), cell.y)
}
