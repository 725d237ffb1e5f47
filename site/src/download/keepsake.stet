// The travelogue as one HTML file, with its chart and maps, to keep or to send to a friend.
import markup
import ../maps/insets { Inset }
import ../maps/scenery
import ../story/remarks
import ../story/travelogue { Travelogue }
import ./budget { has_map, most_maps }

const style: Html = embed "keepsake_style.html"

pub fn document(chart: Html, articles: List<Html>) -> Html {
  note: Html = if articles.size > most_maps {
    "<p class='subtitle'>Only the first {most_maps} entries have maps.</p>"
  } else {
    ""
  }

  """
    <!doctype html>
    <html lang="en">
    <meta charset="utf-8">
    <meta name="viewport" content="width=device-width, initial-scale=1">
    <title>A Turtle’s Travelogue</title>
    {style}
    <h1>A Turtle’s Travelogue</h1>
    <p class="subtitle">Being a true account of {articles.size.with_noun("place", "places")}, as seen from between two geese</p>
    {note}{chart}
    {articles}
    </html>
    """
}

pub fn article(book: Travelogue, index: Int) -> Html {
  entry = book.entries[index]
  postscript = remarks.postscript(book.entries, index) else ""
  map: Html = if has_map(index) { small_map(Inset(book.seed, entry.place), index) } else { "" }
  """
    <article>{map}<div>
    <h2>{entry.name}</h2>
    <small>{remarks.caption(entry, index)}</small>
    <p>{remarks.as_written(book.entries, index)}</p>
    <em>{postscript}</em>
    </div></article>
    """
}

// A sheet shares one path with its shadow and its highlight, which keeps the file small.
fn small_map(inset: Inset, number: Int) -> Html {
  var shapes = List<Html>(), defined = 0
  for index, layer in inset.layers {
    if index == 0 or layer.path != inset.layers[index - 1].path {
      defined = index
      shapes.push("<defs><path id='p{number}-{defined}' d='{layer.path}'/></defs>")
    }

    shapes.push(
      "<use href='#p{number}-{defined}' x='{layer.shift}' y='{layer.shift}' fill='{layer.color}'/>"
    )
  }

  """
    <svg viewBox="0 0 {inset.size} {inset.size}" role="img" aria-label="Map">
    <rect width="100%" height="100%" fill="{scenery.sea_color}"/>{shapes}
    <path class="figure" d="{inset.figure}"/><path class="scale-bar" d="{inset.scale_bar}"/>
    <text x="36" y="{inset.size - 34}" font-size="{inset.size / 16}">1 km</text></svg>
    """
}
