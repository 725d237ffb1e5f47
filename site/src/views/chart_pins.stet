// The marks, counts and names on the chart.
import ../book
import ../chart/frame { Frame }
import ../chart/furniture { border }
import ../chart/pins { Pin, gather, name_size, names_for, pin_size, starred }
import ../finder
import ../land/grid { Area }
import ./symbols { Symbol }

// `on.press` hears of a pin that may be about to be chosen, though a drag may begin there too.
pub view ChartPins(frame: Frame, taken: List<Area>, chosen: [Int], on.press: Pin) {
  live log = book.travelogue.entries
  live scale = frame.scale
  live all = gather(@log, finder.matches, @scale)
  live shown = @all.filter(pin => pin.is_in(@log, frame))
  live stars = starred(book.travelogue)

  <div class="pins" style.clip-path="inset({border}px)">
    <svg width={frame.width} height={frame.height} aria-hidden="true">
      for name in names_for(@shown, @log, frame, taken) {
        <text
          class="place-name"
          x={name.box.left}
          y={name.baseline()}
          font-size={name_size}
          textLength={name.box.width() - 1}
          lengthAdjust="spacingAndGlyphs"
          on.pointerdown={on.press(
            @shown.first_where(pin => pin.members[0] == name.member) else return
          )}
        >
          {name.text}
        </text>
      }
    </svg>
    for pin in @shown key pin.members[0] {
      (entry, count, at) = (@log[pin.members[0]], pin.members.size, pin.at(@log, frame))
      <button
        id="pin-{pin.members[0]}"
        class="plain chart-pin"
        class.count={count > 1}
        class.chosen={chosen.has(pin.members[0])}
        aria-label={if count > 1 { "{count.with_commas()} places" } else { entry.name }}
        style.width="{pin_size}px"
        style.font-size="{pin.digit_size()}px"
        style.translate="{at.x.round_to(2)}px {at.y.round_to(2)}px"
        on.pointerdown={on.press(pin)}
        on.click={if event.click_count == 0 { on.press(pin) }}
      >
        if count > 1 {
          "{count}"
        } else {
          <Symbol kind={entry.place.kind}/>
          if @stars.has(entry.place) { <span class="star">"★"</span> }
        }
      </button>
    }
  </div>
}
