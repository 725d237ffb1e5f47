// The chart of the whole journey, which takes the map's place.
import storage
import extra/gestures
import extra/zoomable/buttons { Buttons }
import ../book
import ../chart/frame { closest }
import ../chart/furniture { Furniture }
import ../chart/ink
import ../chart/pins { Pin }
import ../chart/route
import ../charting
import ../finder
import ../flight/flight { middle_of }
import ../journey
import ../land/grid { Area }
import ../layout
import ../legs
import ./chart_card { ChartCard }
import ./chart_land { ChartLand }
import ./chart_pins { ChartPins }
import ./geese { Geese }
import ./inks { Inks }

pub view Chart() {
  var pointers = gestures.Pointers.new()

  // It's chosen at the click, which would otherwise land on the card that had just opened.
  var pressed: Pin? = none

  // Going through the files would jolt a flight, so other windows are followed only from here.
  live other_tabs = storage.watch(legs.folder, on.outside_change: legs.refresh())
  live frame = charting.frame
  live subtitle = finder.tally else book.travelogue.entries.size.with_noun("place", "places")
  live furniture = Furniture(@frame, @subtitle)
  live under_tools = Area {
    left: @frame.width - 140,
    top: @frame.height - 60,
    right: @frame.width,
    bottom: @frame.height,
  }

  live geese = @frame.pixel_of(journey.geese.position)

  <div
    id="chart"
    class="chart"
    tabindex="0"
    autofocus
    role="application"
    aria-label="The chart. Pan with the arrow keys, zoom with + and -, and fit it with 0."
    style.width="{@frame.width}px"
    style.height="{@frame.height}px"
    style.background-color={ink.paper}
  >
    <div class="tools">
      <Buttons
        can_zoom_in={@frame.scale < closest}
        can_zoom_out={true}
        on.zoom={charting.zoom(value)}
      />
    </div>
    <div
      class="sheet"
      role="presentation"
      class.held={@pointers.count() > 0}
      on.pointerdown={
        if event.target_is_self { @pressed = none }
        if event.button == 0 { @pointers.press(event) }
      }
      on.pointermove={if @pointers.move(event) is some(motion) { charting.follow(motion) }}
      on.pointerup={if not @pointers.lift(event) { @pressed = none }}
      on.pointercancel={
        @pressed = none
        @pointers.cancel(event)
      }
      on.click={if @pressed.take() is some(pin) { charting.choose_pin(pin) }}
      on.wheel.prevent={charting.follow(gestures.wheel(event, always_zooms: true))}
    >
      <ChartLand frame={@frame}/>
      <svg width={@frame.width} height={@frame.height}>
        <Inks inks={[@furniture.grid] + route.draw(legs.all, @frame)}/>
      </svg>
      <div
        class="perch"
        role="img"
        aria-label="The geese"
        style.translate="{@geese.x.round_to(2)}px {@geese.y.round_to(2)}px"
      >
        <Geese degrees={journey.geese.degrees.round_to(1)} size={64}/>
      </div>
      <svg width={@frame.width} height={@frame.height}>
        <Inks inks={@furniture.inks}/>
        for line in @furniture.lettering key line.role {
          <text class={line.role} x={line.at.x} y={line.at.y} font-size={line.size}>
            {line.text}
          </text>
        }
      </svg>
      <ChartPins
        frame={@frame}
        taken={@furniture.taken + [@under_tools]}
        chosen={charting.chosen}
        on.press={@pressed = value}
      />
    </div>
    // The travelogue says this too, but on a phone that's out of sight.
    if legs.warning is some(warning) and not layout.screen.is_beside_book {
      <p class="unsaved">{warning}</p>
    }
    if charting.chosen.first() is some(first) {
      mark = @frame.pixel_of(middle_of(book.travelogue.entries[first].place.spot))
      <ChartCard
        members={charting.chosen}
        is_at_top={mark.y > F64(@frame.height / 2)}
        on.choose={charting.choose([value])}
        on.close={charting.close_card()}
      />
    }
  </div>
}
