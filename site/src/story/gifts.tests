import json
import ./samples { log_of }
import ./travelogue { Saved }

// The name that he takes, or else his reason.
fn answer(typed: Str) -> Text {
  entries = log_of([("Pebbleley Tor", :peak, 1253), ("Zoë’s Gap", :pass, 201)])
  book = json.try_decode<Travelogue>(json.encode(Saved { seed: 1, entries })) else panic("unsound")
  gift = accept(typed, :peak, book) catch refusal { return refusal.reason() }
  gift.name
}

test "outer spaces are dropped, and a run of any spaces becomes one" {
  typed = each("  Mount   Alice ", "\tMount\u{a0}\u{3000}Alice\n", "Mount \u{200b} Alice \u{feff}")
  expect answer(typed) == "Mount Alice"
}

test "the characters that show are kept as they were typed" {
  typed =
    each(`<b>Tom & "Jo"</b>`, `{name} * \n`, "mOUNT o'Hara", "富士山", "הר שרה", "👩‍👩‍👧", "Pebbleley")
  expect answer(typed) == typed
}

test "a name can't turn the words after it back to front" {
  expect answer(each("\u{202e}Alice", "\u{202a}Alice\u{202c}", "Ali\u{2067}ce")) == "Alice"
}

test "a name in which nothing shows is empty" {
  typed = each("", "   ", "\u{a0}", "\u{200b} \u{200d}", "\u{202e}", "\u{3164}", "\u{0}")
  expect answer(typed) == "A name can’t be empty."
}

test "forty characters are taken and forty-one aren't, however many bytes each has" {
  one = each("W", "’", "é", "e\u{301}", "山", "🐢", "🇳🇿", "👩🏽‍❤️‍💋‍👨🏿")
  expect answer("  {one.repeat(20)}   {one.repeat(19)} ") == "{one.repeat(20)} {one.repeat(19)}"
  expect answer(one.repeat(41)) == "A name can’t be over 40 characters."
}

expect answer("e" + "\u{301}".repeat(400)) == "A name can’t be over 40 characters."

test "a name that's in the book is refused, for any kind and however it's typed" {
  expect answer(each("Pebbleley Tor", " pebbleley  TOR", "Pebble\u{ad}ley Tor"))
    == "The book already has a place called Pebbleley Tor."
  expect answer(each("Zoë's Gap", "ZOE\u{308}’S GAP"))
    == "The book already has a place called Zoë’s Gap."
  expect answer("Zoe’s Gap") == "Zoe’s Gap"
}

test "tidying a name twice changes nothing" (typed: Text) {
  name = tidy(typed)
  expect tidy(name) == name and name.trim() == name and not name.contains("  ")
}
