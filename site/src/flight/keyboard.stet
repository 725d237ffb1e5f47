// Which of the steering keys are down, as far as the page can tell.
import vectors { vec2 }
import ./flight { Vector }

// These are the keys' positions, so WASD is in the same place on every layout.
table direction_of(code: Str) -> Vector? {
  "ArrowUp" or "KeyW"    => vec2(0.0, -1.0)
  "ArrowDown" or "KeyS"  => vec2(0.0, 1.0)
  "ArrowLeft" or "KeyA"  => vec2(-1.0, 0.0)
  "ArrowRight" or "KeyD" => vec2(1.0, 0.0)
  else                   => none
}

pub fn steers(code: Str) -> Bool { direction_of(code) is not none }

// `pressed` and `lifted` are only for keys that steer.
pub type News = pressed(code: Text) | lifted(code: Text) | taken | focus_on_list | focus_elsewhere

pub type Keyboard {
  held: Set<Text> = Set(),

  // A list took the focus from a key that was steering. It keeps the focus once it has closed, but
  // the next key is still meant for the geese.
  pub readonly is_interrupted: Bool = false,
}

pub fn Keyboard.new() -> Keyboard { Keyboard {} }

pub fn Keyboard.hear(edit self, news: News) {
  @is_interrupted = match news {
    :focus_on_list => not @held.is_empty()
    :focus_elsewhere | :lifted(_) => false
    :pressed(_) | :taken => @is_interrupted
  }

  match news {
    :pressed(code) => @held.add(code)
    :lifted(code) => @held.swap_remove(code)

    // A key's release may now go unheard, and the geese would race on.
    :taken | :focus_on_list => @held.clear()
    :focus_elsewhere => {}
  }
}

// It has a length of 1, however many keys are down.
pub fn Keyboard.direction(self) -> Vector? {
  var total = vec2(0.0, 0.0)
  for code in @held { total += direction_of(code) else continue }
  total.normalize()
}
