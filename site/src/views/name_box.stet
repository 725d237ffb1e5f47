// The box in which the player gives him a name.
import widgets/dialog
import ../landforms/place { Kind }
import ../naming

pub view NameBox() {
  var typed = ""
  var kind = Kind.peak
  var reason: Text? = none

  fn give() {
    naming.give(@typed, @kind) catch refusal {
      @reason = refusal.reason()
      Window.focus("given-name")
    }
  }

  <dialog.Dialog aria-label="Name a place" on.close={naming.close_box()}>
    <form class="name-box" on.submit={give()}>
      <h2>"Name a place"</h2>
      <p>"He’ll use it for the next one that he names aloud."</p>
      <label>
        "Name"
        <input
          id="given-name"
          autofocus
          autocomplete="off"
          autocapitalize="words"
          enterkeyhint="done"
          aria-invalid={@reason is not none}
          aria-describedby="refusal"
          value={edit @typed}
          on.input={@reason = none}
        />
      </label>
      if @reason is some(reason) { <p id="refusal" class="refusal" role="alert">{reason}</p> }
      <label>
        "Kind of place"
        // Left to itself, a browser would open the list at Enter.
        <select
          value={edit @kind}
          on.keydown.enter={
            if not event.target_is_self { return }
            event.prevent_default()
            give()
          }
        >
          for choice in Kind.all { <option value={choice.name}>{choice.noun}</option> }
        </select>
      </label>
      <footer>
        <button type="button" on.click={naming.close_box()}>"Cancel"</button>
        <button class="primary">"Give it to him"</button>
      </footer>
    </form>
  </dialog.Dialog>
}
