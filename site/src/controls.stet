// Turns the keys and the pointer into orders for the geese.
import vectors { vec2 }
import extra/gestures
import ./flight/flight { Vector }
import ./journey
import ./landforms/place { Place }

var held_keys = Set<Text>()
var pointers = gestures.Pointers.new()
var flick = gestures.Flick.new()

// A list took the focus while a key was steering, and that key's release hasn't been heard.
var is_interrupted = false

// The place whose mark or name is being pressed.
var pressed: Place? = none

pub live is_holding = @pointers.count() > 0
pub live steering = sum_of(@held_keys).normalize()

// These are the keys' positions, so WASD is in the same place on every layout.
table direction_of(code: Str) -> Vector? {
  "ArrowUp" or "KeyW"    => vec2(0.0, -1.0)
  "ArrowDown" or "KeyS"  => vec2(0.0, 1.0)
  "ArrowLeft" or "KeyA"  => vec2(-1.0, 0.0)
  "ArrowRight" or "KeyD" => vec2(1.0, 0.0)
  else                   => none
}

fn sum_of(codes: Set<Text>) -> Vector {
  var total = vec2(0.0, 0.0)
  for code in codes { total += direction_of(code) else continue }
  total
}

pub fn press_key(event: KeyEvent) {
  release_for_command(event)
  if event.ctrl or event.meta or event.alt or direction_of(event.code) is none { return }
  if event.in_text_field {
    if not @is_interrupted { return }

    // The list has closed, and kept the focus, but the keys are still meant for the geese.
    Window.focus("sky")
  }

  event.prevent_default()
  @held_keys.add(event.code)
}

pub fn lift_key(event: KeyEvent) {
  release_for_command(event)
  if direction_of(event.code) is not none { @is_interrupted = false }
  @held_keys.swap_remove(event.code)
}

// A Mac doesn't report a key that's let go while Command is down.
fn release_for_command(event: KeyEvent) {
  if event.key == "Meta" { @held_keys.clear() }
}

// A key that's let go is never reported while another window, a menu, a dragged text or an input
// method has the keyboard.
task release_keys {
  loop {
    await Window.wait_for(["blur", "contextmenu", "dragstart", "compositionstart"])
    @held_keys.clear()
  }
}

// Nor is it while a list is open. A list opens with no event, but it has to take the focus first.
task release_keys_to_lists {
  loop {
    await Window.wait_for(["focusin"])
    @is_interrupted = not @held_keys.is_empty() and not Window.find("select:focus", "").is_empty()
    if @is_interrupted { @held_keys.clear() }
  }
}

pub fn press(event: PointerEvent) {
  if event.button != 0 { return }
  @pointers.press(event)
  @flick = gestures.Flick.new()
}

// The press goes on to the map, since it may be the start of a drag.
pub fn press_mark(event: PointerEvent, place: Place) {
  if event.button == 0 { @pressed = place }
}

pub fn move(event: PointerEvent) {
  motion = @pointers.move(event) else return
  @flick.add(motion, event.time_stamp)
  journey.drag(vec2(motion.dx, motion.dy))
}

pub fn lift(event: PointerEvent) {
  mark = @pressed.take()
  if @pointers.lift(event) {
    if mark is some(place) { journey.tap_mark(place) } else { journey.tap(vec2(event.x, event.y)) }
  } else if @flick.speed(event.time_stamp) is some((across, down)) {
    journey.fling(vec2(across, down) * 1000.0)
  }
}

// The map won't hear of a press ending once it has gone.
pub fn let_go() {
  @pressed = none
  @pointers = gestures.Pointers.new()
}

pub fn cancel(event: PointerEvent) {
  @pressed = none
  @pointers.cancel(event)
}
