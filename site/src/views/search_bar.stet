import ../finder
import ../landforms/place { Kind }
import ../story/finding { Order, Search }

pub view SearchBar() {
  live search = finder.search

  <div class="search-bar" role="search">
    <input
      id="search"
      type="search"
      aria-label="Search by name"
      placeholder="Search by name"
      autocomplete="off"
      value={@search.text}
      on.input={finder.look_for(Search { ..finder.search, text: value })}
    />
    <select
      aria-label="Kind"
      autocomplete="off"
      value={@search.kind}
      on.change={finder.look_for(Search { ..finder.search, kind: value })}
    >
      <option value="">"Every kind"</option>
      for kind in Kind.all { <option value={kind.name}>{kind.heading}</option> }
    </select>
    <div class="outcome">
      <p class="found" role="status">{finder.tally else ""}</p>
      if @search.kind is not none {
        <select
          aria-label="Order"
          value={@search.order}
          on.change={finder.look_for(Search { ..finder.search, order: value })}
        >
          for order in Order.all { <option value={order.name}>{order.label}</option> }
        </select>
      }
      if not @search.is_blank() {
        <button
          class="small"
          on.click={
            finder.clear()
            Window.focus("search")
          }
        >
          "Clear"
        </button>
      }
    </div>
  </div>
}
