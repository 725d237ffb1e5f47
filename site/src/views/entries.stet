// The travelogue's entries, or those of them that a search finds.
import ../book
import ../finder
import ../journey
import ../landforms/place { Kind }
import ../story/remarks
import ../story/travelogue { Entry }
import ./small_map { SmallMap }
import ./symbols { Symbol }

pub view Entries() {
  if book.travelogue.entries.is_empty() {
    <p class="blank">
      "The first page is blank. It won’t be for long: he has never yet let a view go by in silence."
    </p>
  }
  <div>
    for index in finder.matches key book.travelogue.entries[index].name row_height 190 {
      <EntryRow entry={book.travelogue.entries[index]} index={index}/>
    }
  </div>
}

pub view EntryRow(entry: Entry, index: Int) {
  <Card
    title={entry.name}
    kind={entry.place.kind}
    facts={remarks.caption(entry, index)}
    words={remarks.as_written(book.travelogue.entries, index)}
    postscript={remarks.postscript(book.travelogue.entries, index)}
  >
    <FlyBack entry={entry}/>
  </Card>
}

// Its children are the picture that goes beside the words.
pub view Card(title: Str, kind: Kind, facts: Str, words: Str, postscript: Text?, children: view()) {
  <article class="entry">
    <div class="picture" class.tilted={title.size % 2 == 1}>children()</div>
    <div>
      <h3>{title}</h3>
      <p class="facts"><Symbol kind={kind}/>{facts}</p>
      <p class="words">{words}</p>
      if postscript is some(note) { <p class="postscript">{note}</p> }
    </div>
  </article>
}

// A place's map, as a button that takes the geese there.
pub view FlyBack(entry: Entry) {
  <button
    class="plain fly-back"
    aria-label="Fly back to {entry.name}"
    on.click={
      journey.fly_back_to(entry.place)
      Window.scroll_into_view("stage")
    }
  >
    <SmallMap seed={book.travelogue.seed} entry={entry}/>
    <span>"Fly back"</span>
  </button>
}
