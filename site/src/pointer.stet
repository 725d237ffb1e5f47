// Turns a mouse or a finger on the map into drags, flicks and taps.
import vectors { vec2 }
import extra/gestures
import ./journey
import ./landforms/place { Place }
import ./taps

var pointers = gestures.Pointers.new()
var flick = gestures.Flick.new()

// The place whose mark or name is being pressed.
var pressed: Place? = none

pub live is_holding = @pointers.count() > 0

pub fn press(event: PointerEvent) {
  if event.button != 0 { return }
  @pointers.press(event)
  @flick = gestures.Flick.new()
}

// The press goes on to the map, since it may be the start of a drag.
pub fn press_mark(event: PointerEvent, place: Place) {
  if event.button == 0 { @pressed = place }
}

pub fn move(event: PointerEvent) {
  motion = @pointers.move(event) else return
  @flick.add(motion, event.time_stamp)
  journey.drag(vec2(motion.dx, motion.dy))
}

pub fn lift(event: PointerEvent) {
  mark = @pressed.take()
  if @pointers.lift(event) {
    taps.answer(vec2(event.x, event.y), mark)
  } else if @flick.speed(event.time_stamp) is some((across, down)) {
    journey.fling(vec2(across, down) * 1000.0)
  }
}

// The map won't hear of a press ending once it has gone, or is behind a dialog.
pub fn let_go() {
  @pressed = none
  @pointers = gestures.Pointers.new()
}

pub fn cancel(event: PointerEvent) {
  @pressed = none
  @pointers.cancel(event)
}
