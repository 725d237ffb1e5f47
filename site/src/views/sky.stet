// The country from above, with the geese in the middle of it.
import vectors { vec2 }
import ../journey
import ../land/grid { Cell }
import ../layout
import ../maps/atlas { Tile, tile_size }
import ../maps/contours { units_per_cell }
import ../maps/scenery
import ../pointer
import ../surveying
import ./geese { Geese }
import ./marks { Marks, RedLine }
import ./relief { Relief }

// A browser can't place things millions of pixels away, so they're placed from a cell near the
// geese.
const origin_spacing = 1024

live origin = Cell { x: snap(journey.in_view.middle().x), y: snap(journey.in_view.middle().y) }
live scale = layout.screen.scale

fn snap(cells: Int) -> Int {
  (cells + origin_spacing / 2).floor_div(origin_spacing) * origin_spacing
}

pub view Sky() {
  live shift = vec2(F64(@origin.x * @scale), F64(@origin.y * @scale))
    - layout.screen.corner(journey.geese.position)

  <div
    id="sky"
    class="sky"
    class.held={pointer.is_holding}
    tabindex="0"
    role="application"
    aria-label="The country below. Steer with the arrow keys."
    style.width="{layout.screen.width}px"
    style.height="{layout.screen.height}px"
    on.pointerdown={pointer.press(event)}
    on.pointermove={pointer.move(event)}
    on.pointerup={pointer.lift(event)}
    on.pointercancel={pointer.cancel(event)}
  >
    <div
      class="country"
      style.transform="translate({@shift.x.round_to(2)}px, {@shift.y.round_to(2)}px)"
    >
      for tile in surveying.country.tiles { <PaintedTile tile={tile}/> }
      <RedLine origin={@origin}/>
    </div>
    <Geese degrees={journey.geese.degrees.round_to(1)} size={70 + 6 * @scale}/>
    // The marks slide with the land, but are drawn over the geese so that they can always be read.
    <div
      class="lettering"
      style.transform="translate({@shift.x.round_to(2)}px, {@shift.y.round_to(2)}px)"
    >
      <Marks origin={@origin}/>
    </div>
  </div>
}

// Each tile overlaps its neighbors by a pixel, so that no seam shows between them.
view PaintedTile(tile: Tile) {
  live pixels = tile_size * @scale + 1
  live units = F64(@pixels * units_per_cell) / F64(@scale)

  <svg
    class="tile"
    viewBox="0 0 {@units} {@units}"
    width={@pixels}
    height={@pixels}
    style.left="{(tile.position.x * tile_size - @origin.x) * @scale}px"
    style.top="{(tile.position.y * tile_size - @origin.y) * @scale}px"
    style.background-color={scenery.sea_color}
  >
    <Relief layers={tile.layers}/>
  </svg>
}
