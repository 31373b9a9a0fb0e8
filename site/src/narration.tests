fn minutes_in(words: Caption) -> Int {
  words.next.words().list().filter_map(word => word.utf8()?.to_int())[0]
}

test "all trip long, the caption has the village on the needles, and the time left at the usual pace" {
  var trip = World(1), captions = List<Caption>()
  while trip.land.courses.is_empty() { trip.step(1.0) }
  while trip.stopped_for is none {
    (words, newest) = (caption(trip), trip.land.courses.size - 1)
    for village in trip.scenery.villages {
      expect words.now.ends_with(", at {village.name}.") == (village.start <= newest < village.end)
    }

    expect words.next.starts_with("Next") == not words.now.contains("the sea")
    captions.push(words)
    trip.step(1.0)
  }

  // It rounds up, and doesn't allow for leaving town briskly, or for braking.
  for second, words in captions {
    expect -10 < minutes_in(words) * 60 - (captions.size - second) < 80
  }
}

test "there's a minute to go until the bus has stopped" {
  var trip = World(4242), last = ""
  trip.toggle_hurry()
  while not caption(trip).now.starts_with("Castoff, the end of the line") {
    last = caption(trip).next
    expect not " {last}".contains(" 0 minutes")
    trip.step(0.1)
  }

  expect last == "1 minute to go."
}

test "however often Hurry is pressed, the minutes are the rest of the way at that pace, rounded up" {
  steps_per_press = each(1, 7, 100, 1000, 9000)
  var trip = World(1), steps = 0
  while trip.land.courses.is_empty() { trip.step(0.1) }
  while trip.stopped_for is none {
    if steps % steps_per_press == 0 { trip.toggle_hurry() }
    whole_way = if trip.is_hurrying { 3.0 } else { 30.0 }
    share_left = 1.0 - trip.distance / F64(trip_courses)
    expect F64(minutes_in(caption(trip))) == (whole_way * share_left).ceil() >= 1.0
    trip.step(0.1)
    steps += 1
  }
}
