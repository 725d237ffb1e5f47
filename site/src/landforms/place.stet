import json { Json }
import ../land/grid { Area, Cell }

// A place's size is the one figure by which it's compared with others of its kind.
pub table Measure | unit: Str | more: Str | most: Str | less: Str   | least: Str {
  area            | "ha"      | "larger"  | "largest" | "smaller"   | "smallest"
  height          | "m"       | "higher"  | "highest" | "lower"     | "lowest"
  depth           | "m"       | "deeper"  | "deepest" | "shallower" | "shallowest"
}

// The space is one at which a line can't break.
pub fn Measure.amount(self, size: Int) -> Text { "{size.with_commas()}\u{a0}{@unit}" }

// These run roughly from the commonest to the rarest.
pub table Kind | article: Str | noun: Str           | heading: Str         | measure: Measure {
  peak         | "a"          | "peak"              | "Peaks"              | :height
  lake         | "a"          | "lake"              | "Lakes"              | :area
  peninsula    | "a"          | "peninsula"         | "Peninsulas"         | :area
  pass         | "a"          | "pass"              | "Passes"             | :height
  island       | "an"         | "open-water island" | "Open-water islands" | :area
  gorge        | "a"          | "gorge"             | "Gorges"             | :depth
  lake_island  | "a"          | "lake island"       | "Lake islands"       | :area
  crater       | "a"          | "crater"            | "Craters"            | :depth
  nested_pond  | "a"          | "nested pond"       | "Nested ponds"       | :area
}

Kind is Json

pub fn Kind.one(self) -> Text { "{@article} {@noun}" }

pub data Place {
  kind: Kind,
  anchor: Cell,  // The one cell at which its test passes, which is what identifies it.
  spot: Cell,    // Where it's marked on a map.
  bounds: Area,  // All of this has to be in view before it's mentioned.
  size: Int,
  facing: Cell = Cell { x: 0, y: 0 },  // The way over a pass, or out along a peninsula.
}

Place is Json

pub fn Place.is_same(self, other: Place) -> Bool { @kind == other.kind and @anchor == other.anchor }

pub fn Place.amount(self) -> Text { @kind.measure.amount(@size) }
