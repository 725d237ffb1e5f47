// The chart while it's open: what part of it shows, and the keys and gestures that change that.
import extra/gestures { Motion }
import ./book
import ./chart/frame { Frame, whole_journey }
import ./controls
import ./journey
import ./legs

// Until it has been moved, the chart stays fitted to the journey, which another window may add to.
var moved: Frame? = none

live whole = whole_journey(book.log.entries, legs.all, journey.geese.position)
live fitted = Frame.fitted(@whole, journey.screen.width, journey.screen.height)

pub live frame = match @moved {
  some(frame) => Frame { ..frame, width: @fitted.width, height: @fitted.height }
  none => @fitted
}

pub fn open() {
  @moved = none
  controls.let_go()
  journey.unroll_chart()
}

// A motion that scales by 0 fits the chart again.
pub fn follow(motion: Motion) {
  @moved = if motion.scale == 0.0 { none } else { @frame.after(motion, @fitted.scale / 2.0) }
}

pub fn zoom(scale: F64) {
  follow(Motion { x: F64(@frame.width) / 2.0, y: F64(@frame.height) / 2.0, scale })
}

// The keys work wherever the focus is, except in a field.
pub fn press_key(event: KeyEvent) {
  if event.key == "Escape" {
    event.prevent_default()
    journey.roll_up_chart()
    if not event.in_text_field { Window.focus("chart-button") }
  }

  if event.in_text_field { return }
  key = KeyEvent { ..event, target_is_self: true }
  motion = gestures.key(key, F64(@frame.width), F64(@frame.height)) else return
  event.prevent_default()
  follow(motion)
}
