import ../story/samples { place_at }

test "a small place is in the middle of a map 23 cells wide, whose scale bar is ten cells long" {
  inset = Inset(1, place_at(0, :peak))
  expect inset.size == 460 and inset.figure.starts_with("M230 230m")
  expect inset.scale_bar == "M24 424v12h200v-12"
}
