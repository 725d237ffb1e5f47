import browser
import icons { Icon }
import markup
import widgets/dialog
import ../book
import ../chart/leg { Leg }
import ../chart/patches { Patch, squares_for, views_near }
import ../chart/print
import ../flight/flight { Vector }
import ../journey
import ../legs
import ../story/keepsake
import ../story/travelogue { Travelogue }

var percent_done = 0

// A map takes a moment, and so do the words of a few entries, so the flight is let go on between
// them.
action download() {
  skip if running

  await legs.read()
  if not book.is_open { return }
  travelogue = copy book.travelogue
  @percent_done = 0
  chart = await print_chart(travelogue, copy legs.all, journey.geese.position)

  var articles = List<Html>()
  for index in 0..travelogue.entries.size {
    @percent_done = 100 * index / travelogue.entries.size
    articles.push(keepsake.article(travelogue, index))
    if keepsake.has_map(index) or index % 8 == 0 { await sleep(1ms) }
  }

  Files.download(File([keepsake.document(chart, articles).text()], "travelogue.html"))
}

fn print_chart(travelogue: Travelogue, flown: Map<Text, Leg>, geese: Vector) -> Html {
  frame = print.frame_for(travelogue, flown, geese)
  views = views_near(frame, travelogue.entries, flown)
  var land = List<Patch>()
  for square in squares_for(frame) {
    parts = square.parts_of(views)
    if parts.is_empty() { continue }
    land.push(Patch(travelogue.seed, square, parts))
    await sleep(1ms)
  }

  print.picture(travelogue, flown, geese, frame, land)
}

action leave_country() {
  skip if running

  detail = "This travelogue and its chart will be thrown away, and there’s no flying back. Download it first if you want to keep it."
  if book.travelogue.entries.is_empty()
      or await dialog.confirm(
        "Set off for a new country?",
        detail: detail,
        accept: "Set off",
        decline: "Stay",
        is_destructive: true,
      ) {
    book.begin_another()
  }
}

pub view BookActions() {
  <button
    class="ghost icon"
    aria-label="Download the travelogue"
    data-tip="Download the travelogue"
    disabled={book.travelogue.entries.is_empty() or download.running}
    on.click={download()}
  >
    if download.running { "{@percent_done}%" } else { <Icon name={icons.download}/> }
  </button>
  <button
    class="ghost icon"
    aria-label="New country"
    data-tip="Set off for a new country"
    on.click={leave_country()}
  >
    <Icon name={icons.compass}/>
  </button>
}
