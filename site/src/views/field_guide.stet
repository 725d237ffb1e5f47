// The kinds of landform, each with its test, its tally and its record.
import ../book
import ../landforms/definitions { definition }
import ../landforms/place { Kind }
import ../story/remarks { record_note }
import ../story/wishes { record_holder }
import ./entries { Card, FlyBack }
import ./symbols { Symbol }

pub view FieldGuide() {
  for kind in Kind.all { <KindCard kind={kind}/> }
}

view KindCard(kind: Kind) {
  live count = book.travelogue.entries.count(entry => entry.place.kind == kind)
  live holder = record_holder(book.travelogue.entries, kind)

  <Card
    title={kind.heading}
    kind={kind}
    facts={if @count == 0 { "Not seen yet" } else { "{@count.with_commas()} in the book" }}
    words={definition(kind)}
    postscript={record_note(book.travelogue.entries, kind)}
  >
    if @holder is some(best) {
      <FlyBack key={best.name} entry={best}/>
    } else {
      <div class="unseen"><Symbol kind={kind}/></div>
    }
  </Card>
}
