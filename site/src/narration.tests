test "all trip long, the caption has the village on the needles, and the time left at the usual pace" {
  var trip = World(1), captions = List<Caption>()
  while trip.land.courses.is_empty() { trip.step(1.0) }
  while trip.stopped_for is none {
    (words, newest) = (caption(trip), trip.land.courses.size - 1)
    for village in trip.scenery.villages {
      expect words.now.ends_with(", at {village.name}.") == (village.start <= newest < village.end)
    }

    expect words.next.starts_with("Next") == not words.now.contains("the sea")
    captions.push(words)
    trip.step(1.0)
  }

  // It rounds up, and doesn't allow for leaving town briskly, or for braking.
  for second, words in captions {
    minutes = words.next.words().list().filter_map(word => word.utf8()?.to_int())[0]
    expect -10 < minutes * 60 - (captions.size - second) < 80
  }
}

test "there's a minute to go until the bus has stopped" {
  var trip = World(4242), last = ""
  trip.is_hurrying = true
  while not caption(trip).now.starts_with("Castoff, the end of the line") {
    last = caption(trip).next
    expect not " {last}".contains(" 0 minutes")
    trip.step(0.1)
  }

  expect last == "1 minute to go."
}
