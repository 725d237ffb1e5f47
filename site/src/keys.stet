// Follows the keys that steer the geese, and all that can take the keyboard from them.
import ./flight/keyboard { Keyboard, steers }

var keys = Keyboard()

pub live steering = @keys.direction()

pub fn press(event: KeyEvent) {
  watch_for_command(event)
  if event.ctrl or event.meta or event.alt or not steers(event.code) { return }
  if event.in_text_field {
    if not @keys.is_interrupted { return }
    Window.focus("sky")
  }

  event.prevent_default()
  @keys.hear(:pressed(event.code))
}

pub fn lift(event: KeyEvent) {
  watch_for_command(event)
  if steers(event.code) { @keys.hear(:lifted(event.code)) }
}

// A Mac doesn't report a key that's let go while Command is down.
fn watch_for_command(event: KeyEvent) {
  if event.key == "Meta" { @keys.hear(:taken) }
}

// Another window, a menu, a dragged text or an input method has the keyboard.
task watch_for_browser {
  loop {
    await Window.wait_for(["blur", "contextmenu", "dragstart", "compositionstart"])
    @keys.hear(:taken)
  }
}

// A list opens with no event, but it has to take the focus first.
task watch_for_lists {
  loop {
    await Window.wait_for(["focusin"])
    is_list = not Window.find("select:focus", "").is_empty()
    @keys.hear(if is_list { :focus_on_list } else { :focus_elsewhere })
  }
}
