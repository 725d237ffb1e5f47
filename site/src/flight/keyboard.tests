const east = vec2(1.0, 0.0)

fn after(happenings: [News]) -> Keyboard {
  var keyboard = Keyboard()
  for news in happenings { keyboard.hear(news) }
  keyboard
}

test "a key steers until it's lifted, or something takes the keyboard" {
  expect after([:pressed("KeyD"), :focus_elsewhere, :lifted("KeyW")]).direction() == east
  ending: News = each(:lifted("KeyD"), :taken, :focus_on_list)
  expect after([:pressed("KeyD"), ending]).direction() is none
}

test "only a list that takes the focus from a held key interrupts it, and not for long" {
  expect after([:pressed("KeyD"), :focus_on_list, :taken]).is_interrupted
  expect not after([:focus_on_list]).is_interrupted
  expect not after([:pressed("KeyD"), :taken]).is_interrupted
  ending: News = each(:lifted("KeyD"), :focus_elsewhere, :focus_on_list)
  expect not after([:pressed("KeyD"), :focus_on_list, ending]).is_interrupted
}
