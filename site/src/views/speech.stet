// What the turtle is saying. It's below the map, where it can't hide what he's talking about.
import browser
import ../book
import ../charting
import ../layout
import ../narration
import ../story/remarks
import ./portrait { Portrait }

const ms_per_word = 85

pub view Speech() {
  live topic = narration.turtle.topic
  live turn = narration.turtle.turn
  live cue = (@turn, charting.is_open)
  live remark = if charting.is_open {
    remarks.over_the_chart
  } else {
    remarks.speech(@topic, @turn, book.travelogue)
  }

  live words = @remark.words.words().list()

  // How much room the words take depends on the device's fonts, so it has to be measured.
  task shrink_to_fit {
    restart on @remark, layout.screen

    await next_draw()
    lines = document.get_element_by_id("lines") else return
    for percent in reverse 32..=100 by 4 {
      lines.style.set_property("font-size", "{percent}%")
      if lines.scroll_height <= lines.client_height { break }
    }
  }

  <section
    class="speech"
    class.snug={layout.screen.is_narrow or layout.screen.is_short}
    class.squeezed={layout.screen.is_speech_squeezed()}
    style.height="{layout.screen.speech_height}px"
    aria-label="The turtle"
  >
    <Portrait key={@cue} mood={@remark.mood}/>
    <div class="bubble">
      <div id="lines" class="lines" role="status">
        <h2>{@remark.headline}</h2>
        <p key={@cue}>
          for index, word in @words key index {
            <span style.animation-delay="{index * ms_per_word}ms">"{word} "</span>
          }
        </p>
      </div>
    </div>
  </section>
}
