// The name that he has been given and hasn't yet used.
import icons { Icon }
import ../layout
import ../naming

pub view WaitingName() {
  gift = naming.unused else return

  <div class="waiting-name" class.compact={not layout.screen.is_beside_book}>
    <p role="status">
      if naming.waiting is not none {
        "Next {gift.kind.noun}: " <strong>{gift.name}</strong>
      } else {
        "The book already has a place called " <strong>{gift.name}</strong>
      }
    </p>
    <button
      class="ghost icon"
      aria-label="Take the name back"
      data-tip="Take the name back"
      on.click={
        naming.drop()
        Window.focus("name-button")
      }
    >
      <Icon name={icons.x}/>
    </button>
  </div>
}
