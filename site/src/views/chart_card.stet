// What has been chosen on the chart: an entry, or else a list of places that are too close to part.
import icons { Icon }
import ../book
import ../story/remarks
import ./entries { EntryRow }
import ./symbols { Symbol }

pub view ChartCard(members: [Int], is_at_top: Bool, on.choose: Int, on.close) {
  // Up and Down scroll the card, and so mustn't also pan the chart.
  <section
    id="chart-card"
    class="chart-card"
    class.at-top={is_at_top}
    tabindex="-1"
    aria-label={if members.size == 1 { "Entry" } else { "Places here" }}
    on.keydown.up={event.stop_propagation()}
    on.keydown.down={event.stop_propagation()}
  >
    if members is [index] {
      <EntryRow key={index} entry={book.travelogue.entries[index]} index={index}/>
    } else {
      <h3>"{members.size.with_commas()} places"</h3>
      for index in members {
        entry = book.travelogue.entries[index]
        <button class="plain choice" aria-label={entry.name} on.click={on.choose(index)}>
          <Symbol kind={entry.place.kind}/>
          <span>{entry.name}<small>{remarks.caption(entry, index)}</small></span>
        </button>
      }
    }
    <button class="ghost icon small close" aria-label="Close" on.click={on.close()}>
      <Icon name={icons.x}/>
    </button>
  </section>
}
