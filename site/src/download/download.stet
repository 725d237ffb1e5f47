// Makes the download a little at a time, so that the flight goes on meanwhile.
import browser
import markup
import ../book
import ../chart/drafting { Drafting }
import ../chart/leg { Leg }
import ../chart/patches { Patch }
import ../flight/flight { Vector }
import ../journey
import ../legs
import ../story/travelogue { Travelogue }
import ./budget
import ./chart_print
import ./keepsake

// It pauses after each map or patch, and after the words of this many entries, which take about as
// long.
const entries_between_pauses = 8
const pause = 1ms

pub var percent_done = 0
pub live is_running = start.running

pub action start() {
  skip if running

  await legs.read()
  if not book.is_open { return }
  travelogue = copy book.travelogue
  @percent_done = 0
  chart = await draw_chart(travelogue, copy legs.all, journey.geese.position)
  articles = await write_articles(travelogue)
  Files.download(File([keepsake.document(chart, articles).text()], "travelogue.html"))
}

fn draw_chart(travelogue: Travelogue, flown: Map<Text, Leg>, geese: Vector) -> Html {
  frame = chart_print.frame_for(travelogue, flown, geese)
  var drafting = Drafting(travelogue.seed, frame, travelogue.entries, flown), land = List<Patch>()
  while drafting.draw_next(edit land) { await sleep(pause) }
  chart_print.picture(travelogue, flown, geese, frame, land)
}

fn write_articles(travelogue: Travelogue) -> List<Html> {
  var articles = List<Html>()
  for index in 0..travelogue.entries.size {
    @percent_done = 100 * index / travelogue.entries.size
    articles.push(keepsake.article(travelogue, index))
    if budget.has_map(index) or index % entries_between_pauses == 0 { await sleep(pause) }
  }

  articles
}
