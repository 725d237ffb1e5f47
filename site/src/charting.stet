// Whether the chart is open, what part of it shows, and what has been chosen on it.
import extra/gestures { Motion }
import ./book
import ./chart/frame { Frame, closest, whole_journey }
import ./chart/pins { Pin }
import ./finder
import ./journey
import ./layout
import ./legs
import ./narration
import ./pointer
import ./tracking

// The chart takes the map's place, so while it's open nothing is in view, and the flight waits.
pub var is_open = false

// Until it has been moved, the chart stays fitted to the journey, which another window may add to.
var moved: Frame? = none

// These are names, since another window can change an entry's number.
var chosen_names = Set<Text>()

pub live chosen =
  finder.matches.filter(index => @chosen_names.has(book.travelogue.entries[index].name))

live whole = whole_journey(book.travelogue.entries, legs.all, journey.geese.position)
live fitted = Frame.fitted(@whole, layout.screen.width, layout.screen.height)

pub live frame = match @moved {
  some(frame) => Frame { ..frame, width: @fitted.width, height: @fitted.height }
  none => @fitted
}

// Brings the book and the chart right up to date first.
pub fn open() {
  @moved = none
  @chosen_names.clear()
  pointer.let_go()
  narration.write_up()
  tracking.finish_route()
  tracking.finish_view()
  @is_open = true
  legs.refresh()
}

pub fn close() { @is_open = false }

// A motion that scales by 0 fits the chart again.
pub fn follow(motion: Motion) {
  @moved = if motion.scale == 0.0 { none } else { @frame.after(motion, @fitted.scale / 2.0) }
}

pub fn zoom(scale: F64) {
  follow(Motion { x: F64(@frame.width) / 2.0, y: F64(@frame.height) / 2.0, scale })
}

pub fn choose_pin(pin: Pin) {
  if pin.members.size == 1 or @frame.scale >= closest { return choose(pin.members) }
  @chosen_names.clear()
  @moved = pin.close_up(book.travelogue.entries, @frame)
}

pub fn choose(members: [Int]) {
  @chosen_names = Set.of(members.map(index => book.travelogue.entries[index].name))
  Window.focus("chart-card")
}

pub fn close_card() {
  Window.focus("chart")
  if @chosen.first() is some(index) { Window.focus("pin-{index}") }
  @chosen_names.clear()
}

// The keys work wherever the focus is, except in a field.
pub fn press_key(event: KeyEvent) {
  if event.key == "Escape" {
    event.prevent_default()
    close()
    if not event.in_text_field { Window.focus("chart-button") }
  }

  if event.in_text_field { return }
  key = KeyEvent { ..event, target_is_self: true }
  motion = gestures.key(key, F64(@frame.width), F64(@frame.height)) else return
  event.prevent_default()
  follow(motion)
}
