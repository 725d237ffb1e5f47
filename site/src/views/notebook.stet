// The book that lies open beside the map.
import widgets/tabs
import ../book
import ../layout
import ../legs
import ../spares
import ../story/remarks
import ../story/wishes { wish_of }
import ./book_actions { BookActions }
import ./entries { Entries }
import ./field_guide { FieldGuide }
import ./search_bar { SearchBar }
import ./waiting_name { WaitingName }
import ../finder

table Section | label: Str {
  entries     | "Entries"
  field_guide | "Field guide"
}

pub view Notebook() {
  var section = Section.entries

  task show_first_result {
    restart on finder.search

    Window.scroll("sections-panel", 0, 0)
  }

  <aside class="notebook" class.beside={layout.screen.is_beside_book} aria-label="Travelogue">
    if not book.is_open {
      <header><h2>"Travelogue"</h2></header>
      <p class="wish">"He is finding his place."</p>
      return
    }
    if not layout.screen.is_on_its_side() { <WaitingName/> }
    <header>
      <h2>"Travelogue"</h2>
      <p class="tally">{book.travelogue.entries.size.with_noun("place", "places")}</p>
      <BookActions/>
    </header>
    <p class="wish">
      "He longs to see " <strong>{remarks.request(wish_of(book.travelogue.entries))}</strong> "."
    </p>
    if spares.has_failed {
      <p class="risk" role="alert">
        "This browser can’t keep a spare copy, so a crash may lose the newest entries."
      </p>
    }
    if legs.warning is some(warning) { <p class="risk" role="alert">{warning}</p> }
    // The tabs have their own use for these keys, so they mustn't also steer the geese.
    <div
      class="sections"
      on.keydown.left={event.stop_propagation()}
      on.keydown.right={event.stop_propagation()}
    >
      <tabs.Tabs
        id="sections"
        aria-label="Sections"
        items={Section.all}
        selected={@section}
        on.select={@section = value}
      >
        view label(item) { {item.label} }
      </tabs.Tabs>
    </div>
    if @section == :entries { <SearchBar/> }
    <tabs.Panel id="sections" class="pages" key={@section}>
      match @section {
        :entries => <Entries/>
        :field_guide => <FieldGuide/>
      }
    </tabs.Panel>
  </aside>
}
