import ./samples { log_of, place_at }

test "he wishes for the commonest kind that he hasn't seen" {
  expect wish_of([]) == :sight(:peak)
  expect wish_of(log_of([("A", :peak, 500), ("B", :peninsula, 20)])) == :sight(:lake)
}

test "having seen every kind, he wishes to beat the record of the one seen longest ago" {
  log = log_of(Kind.all.map(kind => (kind.name, kind, 50)) + [("Again", Kind.peak, 40)])
  expect wish_of(log) == :to_beat(log[1])
  expect wish_of(log).is_granted_by(place_at(-5, :lake, 51))
  expect not wish_of(log).is_granted_by(place_at(-5, :lake, 50))
}

expect record_holder(log_of([("A", :lake, 20), ("B", :lake, 30), ("C", :lake, 30)]), :lake)?.name
  == "B"
