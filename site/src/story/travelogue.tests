import ./samples { everywhere, place_at }

test "a place that's recorded twice keeps its first name" {
  var log = Travelogue(1)
  log.record(Sighting { place: place_at(0), view: everywhere })
  before = copy log
  log.record(Sighting { place: place_at(0), view: everywhere.grown(5) })
  expect log == before and log.entries.size == 1
}

test "a place that's partly out of view isn't recorded" {
  var log = Travelogue(1)
  log.record(Sighting { place: place_at(1000), view: everywhere })
  log.record(Sighting { place: place_at(999), view: everywhere })
  expect log.entries.map(entry => entry.place) == [place_at(999)]
}

test "a name that's taken gives way to the next suggestion, and then to a number" {
  var log = Travelogue(1)
  log.record(Sighting { place: place_at(0), view: everywhere })
  taken = log.entries[0].name
  expect log.unused_name([taken, "Spare"]) == "Spare"
  expect log.unused_name([taken]) == "{taken} No. 2"
}

test "a thousand lakes get a thousand names, with no need for numbers" {
  var log = Travelogue(1)
  for x in 0..1000 {
    log.record(Sighting { place: place_at(x), view: everywhere })
  }

  expect Set.of(log.entries.map(entry => entry.name)).size == 1000
  expect not log.entries.any(entry => entry.name.contains("No. "))
}

test "a saved log reads back, unless it's been made to share a name" {
  var log = Travelogue(1)
  for x in [0, 10] {
    log.record(Sighting { place: place_at(x), view: everywhere })
  }

  saved = json.encode(log)
  expect json.try_decode<Travelogue>(saved) == log
  expect json.try_decode<Travelogue>(saved.replace(log.entries[0].name, log.entries[1].name))
    is none
}
