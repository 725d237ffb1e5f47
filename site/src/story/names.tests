const pieces: List<Text> = [
  "e",
  "E",
  "é",
  "\u{301}",
  "k",
  "\u{212a}",
  "'",
  "’",
  "[",
  "\{",
  "\u{200b}",
  "\u{1}",
  "a b",
]

fn spelled(picks: (u8, u8, u8)) -> Text {
  [picks.0, picks.1, picks.2].map(pick => pieces[Int(pick) % pieces.size]).join("")
}

test "the quick way of telling names apart agrees with the slow one" (a: (u8, u8, u8)) {
  for second in 0..u8(pieces.size) {
    for third in 0..u8(pieces.size) {
      for b in [(a.0, second, third), (second, third, a.2)] {
        expect are_alike(spelled(a), spelled(b)) == (gist(spelled(a)) == gist(spelled(b)))
      }
    }
  }
}
