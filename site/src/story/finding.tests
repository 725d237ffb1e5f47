import ./samples { log_of }

const log = log_of([
  ("Ashfield Tor", :peak, 785),
  ("Aunt Mabel’s Hat", :peak, 900),
  ("Lake Torbeck", :lake, 2000),
  ("Pebbleley Tor", :peak, 785),
  ("Cousin Rupert's Bath", :lake, 20),
])

fn found(text: Str) -> List<Int> { Search { text }.results(log) }

expect found("") == [4, 3, 2, 1, 0] and found(" \t") == found("")
expect found(" TOR\u{a0}") == [3, 2, 0] and found("ld to") == [0]
expect found("'s") == [4, 1] and found("’S") == [4, 1]
expect found("ldto") == [] and found(".*") == []

expect Search { kind: :peak }.results(log) == [3, 1, 0]
expect Search { kind: :peak, order: :greatest }.results(log) == [1, 0, 3]
expect Search { text: "tor", kind: :peak, order: :greatest }.results(log) == [0, 3]
expect Search { text: "tor", order: :greatest }.results(log) == [3, 2, 0]
expect Search { kind: :crater }.results(log) == [] and Search {}.results([]) == []

expect Search { text: "  ", order: :greatest }.is_blank() and not Search { kind: :lake }.is_blank()

expect [tally(1200, 18_000), tally(1, 1), tally(0, 6)]
  == ["1,200 of 18,000 places", "1 of 1 place", "Nothing matches"]
