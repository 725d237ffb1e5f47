import ./samples { log_of, place_at }

const log =
  log_of([("Big", :lake, 90), ("Tall", :peak, 900), ("Small", :lake, 20), ("Middling", :lake, 50)])

expect standing_of(place_at(-5, :gorge, 200), log) == :only
expect standing_of(place_at(-5, :lake, 91), log) == :greatest(log[0])
expect standing_of(place_at(-5, :lake, 90), log) == :tied(log[0])
expect standing_of(place_at(-5, :lake, 30), log) == :ranked(3, log[3])
expect standing_of(place_at(-5, :lake, 19), log) == :least(log[2])

// A place isn't its own rival.
expect standing_of(log[0].place, log) == :greatest(log[3])
expect standing_of(log[1].place, log) == :only
