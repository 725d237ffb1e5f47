// What the turtle is saying. It's below the map, where it can't hide what he's talking about.
import ../book
import ../journey
import ../story/remarks
import ./portrait { Portrait }

const ms_per_word = 85

pub view Speech() {
  live topic = journey.turtle.topic
  live turn = journey.turtle.turn
  live cue = (@turn, journey.is_chart_open)
  live remark = if journey.is_chart_open {
    remarks.over_the_chart
  } else {
    remarks.speech(@topic, @turn, book.log)
  }

  live words = @remark.words.words().list()

  // A given name may be one word that takes several lines.
  live is_crowded = @words.any(word => word.char_count() > 20)

  <section class="speech" style.height="{journey.screen.speech_height}px" aria-label="The turtle">
    <Portrait key={@cue} mood={@remark.mood}/>
    <div class="bubble">
      <div class="lines" class.crowded={@is_crowded} role="status">
        <h2>{@remark.headline}</h2>
        <p key={@cue}>
          for index, word in @words key index {
            <span style.animation-delay="{index * ms_per_word}ms">"{word} "</span>
          }
        </p>
      </div>
    </div>
  </section>
}
