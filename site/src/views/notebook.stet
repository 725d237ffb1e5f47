// The book that lies open beside the map.
import ../book
import ../story/remarks
import ../story/wishes { wish_of }
import ./entries { Entries }

pub view Notebook() {
  <aside class="notebook" aria-label="Travelogue">
    <header>
      <h2>"Travelogue"</h2>
      <p class="tally">{book.log.entries.size.with_noun("place", "places")}</p>
    </header>
    <p class="wish">
      "He longs to see " <strong>{remarks.request(wish_of(book.log.entries))}</strong> "."
    </p>
    <div class="pages"><Entries/></div>
  </aside>
}
