// Helpers for the tests that read the chart. They go by its scale bar and the geese, as a person
// would.
import test_tabs { BrowserTab, css, wait }
import vectors { vec2 }
import ./flight/flight { Vector, middle_of }
import ./land/grid { Cell }
import ./maps/paths { numbers_in }
import ./playing { geese_position }

// `geese` is where they were on the map, in cells.
pub data Reading { tab: BrowserTab, geese: Vector }

pub fn open_chart(tab: BrowserTab) -> Reading {
  geese = geese_position(tab)
  tab.press_in("Chart", "enter")
  wait(1s)
  Reading { tab, geese }
}

fn Reading.numbers(self, selector: Str, attribute: Str) -> List<F64> {
  numbers_in(@tab.attribute(css(selector), attribute) else "")
}

pub fn Reading.pixels_a_km(self) -> F64 {
  bar = @numbers(".chart .scale-bar", "d")
  label = @tab.texts(css(".chart .distance"))[0].replace(",", "")
  (bar[2] - bar[0]) / numbers_in(label)[0] * if label.ends_with("km") { 1.0 } else { 1000.0 }
}

// Where the middle of a cell is drawn, from the chart's top left corner.
pub fn Reading.pixel(self, x: Int, y: Int) -> Vector {
  perch = @numbers(".perch", "style")
  vec2(perch[0], perch[1]) + (middle_of(Cell { x, y }) - @geese) * (@pixels_a_km() / 10.0)
}

// Each straight piece of a line, which is the "route" or the "flight-back", in pixels.
pub fn Reading.pieces(self, line: Str) -> List<(Vector, Vector)> {
  var pieces = List<(Vector, Vector)>()
  for run in (@tab.attribute(css(".chart .{line}"), "d") else "").split('M') {
    points = numbers_in(run).chunks(2).map(pair => vec2(pair[0], pair[1]))
    for index in 1..points.size { pieces.push((points[index - 1], points[index])) }
  }

  pieces
}

// Whether the line comes within 500 m of the cell.
pub fn Reading.passes(self, line: Str, x: Int, y: Int) -> Bool {
  (point, reach) = (@pixel(x, y), @pixels_a_km() / 2.0)
  @pieces(line).any(((from, to)) => {
    along = to - from
    share = ((point - from).dot(along) / max(along.dot(along), 0.001)).clamp(0.0, 1.0)
    (from + along * share - point).length() <= reach
  })
}

// Drags the cell to the middle, and zooms in as far as the chart goes.
pub fn Reading.close_in_on(self, x: Int, y: Int) {
  (sheet, box) = (css(".chart"), @tab.bounding_box(css(".chart")))
  loop {
    off = vec2(box.width, box.height) / 2.0 - @pixel(x, y)
    if off.length() < 8.0 {
      if @pixels_a_km() > 159.0 { return wait(2s) }
      @tab.click("Zoom in")
      continue
    }

    to = vec2(160.0, 160.0) + off * min(1.0, 140.0 / off.length())
    @tab.point_at(sheet, 160.0, 160.0)
    @tab.pointer_down()
    @tab.point_at(sheet, to.x, to.y)
    @tab.pointer_up()
  }
}

// Whether any patch shows the middle of the cell, which has to be on the chart as it's framed.
pub fn Reading.is_charted(self, x: Int, y: Int) -> Bool {
  (pixel, box) = (@pixel(x, y), @tab.bounding_box(css(".chart")))
  if not (0.0 < pixel.x < box.width and 0.0 < pixel.y < box.height) { panic("it's off the chart") }

  // The patches come after their edges.
  count = @tab.count(css(".patch"))
  for place in count + 1..=2 * count {
    patch = ".patch:nth-child({place})"
    [left, top, scale] = @numbers(patch, "transform")[..] else panic("a patch has a place")
    point = (pixel - vec2(left, top)) / scale
    for part in @numbers("{patch} clipPath path", "d").chunks(5) {
      if 0.0 <= point.x - part[0] <= part[2] and 0.0 <= point.y - part[1] <= part[3] { return true }
    }
  }

  false
}

// How many places the marks and counts add up to.
pub fn Reading.total(self) -> Int {
  @tab.count(css(".chart-pin .symbol"))
    + @tab.texts(css(".chart-pin.count")).sum(count => count.to_int() else panic("it's a number"))
}
