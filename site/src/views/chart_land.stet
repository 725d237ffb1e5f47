// The charted ground, which fills in a patch at a time so that the page doesn't freeze.
import ../book
import ../chart/drafting { Drafting }
import ../chart/frame { Frame }
import ../chart/patches { Patch, Square, squares_for }
import ../legs
import ../surveying
import ./inks { Inks }

pub view ChartLand(frame: Frame) {
  var drawn = List<Patch>()

  live squares = squares_for(frame)

  task fill_in {
    restart on @squares, book.travelogue.entries.size, legs.all

    // Patches from another scale stand in until the new ones are ready, unless it's far off.
    (shown, step) = (frame.cells(), @squares[0].step)
    @drawn.retain(
      patch => patch.square.area().meets(shown) and step / 4 <= patch.square.step <= step * 4
    )
    await sleep(1ms)

    var drafting = Drafting(surveying.country.seed, frame, book.travelogue.entries, legs.all)
    while drafting.draw_next(edit @drawn) { await sleep(1ms) }
    @drawn.retain(patch => patch.square.step == step)
  }

  <svg width={frame.width} height={frame.height} aria-hidden="true">
    for patch in @drawn {
      <g class="edge" transform={patch.square.placement(frame)}><Inks inks={[patch.edge()]}/></g>
    }
    for patch in @drawn {
      Square { step, position } = patch.square
      <g class="patch" transform={patch.square.placement(frame)}>
        <clipPath id="mask_{step}_{position.x}_{position.y}"><path d={patch.mask}/></clipPath>
        <g clip-path="url(#mask_{step}_{position.x}_{position.y})">
          <g class="wash" transform="scale({patch.square.ink_scale()})">
            <Inks inks={patch.inks}/>
          </g>
        </g>
      </g>
    }
  </svg>
}
