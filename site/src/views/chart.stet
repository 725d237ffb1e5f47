// The chart of the whole journey, which takes the map's place.
import extra/gestures
import extra/zoomable/buttons { Buttons }
import ../book
import ../chart/frame { closest }
import ../chart/furniture { Furniture }
import ../chart/ink
import ../chart/route
import ../charting
import ../finder
import ../journey
import ../legs
import ./chart_land { ChartLand }
import ./geese { Geese }
import ./inks { Inks }

pub view Chart() {
  var pointers = gestures.Pointers.new()

  live frame = charting.frame
  live subtitle = finder.tally else book.log.entries.size.with_noun("place", "places")
  live furniture = Furniture(@frame, @subtitle)
  live geese = @frame.pixel_of(journey.geese.position)

  <div
    class="chart"
    tabindex="0"
    autofocus
    role="application"
    aria-label="The chart. Pan with the arrow keys, zoom with + and -, and fit it with 0."
    style.width="{@frame.width}px"
    style.height="{@frame.height}px"
    style.background-color={ink.paper}
  >
    <div
      class="sheet"
      class.held={@pointers.count() > 0}
      on.pointerdown={if event.button == 0 { @pointers.press(event) }}
      on.pointermove={if @pointers.move(event) is some(motion) { charting.follow(motion) }}
      on.pointerup={@pointers.lift(event)}
      on.pointercancel={@pointers.cancel(event)}
      on.wheel.prevent={charting.follow(gestures.wheel(event, always_zooms: true))}
    >
      <ChartLand frame={@frame}/>
      <svg width={@frame.width} height={@frame.height}>
        <Inks inks={[@furniture.grid] + route.draw(legs.all, @frame)}/>
      </svg>
      <div
        class="perch"
        role="img"
        aria-label="The geese"
        style.translate="{@geese.x.round_to(2)}px {@geese.y.round_to(2)}px"
      >
        <Geese degrees={journey.geese.degrees.round_to(1)} size={64}/>
      </div>
      <svg width={@frame.width} height={@frame.height}>
        <Inks inks={@furniture.inks}/>
        for line in @furniture.lettering key line.role {
          <text class={line.role} x={line.at.x} y={line.at.y} font-size={line.size}>
            {line.text}
          </text>
        }
      </svg>
    </div>
    <div class="tools">
      <Buttons
        can_zoom_in={@frame.scale < closest}
        can_zoom_out={true}
        on.zoom={charting.zoom(value)}
      />
    </div>
  </div>
}
