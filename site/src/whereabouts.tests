import ./world { World }

test "all trip long, the drawer has the caption's country and minutes, and the last village that it named" {
  set_time_limit(3m)
  var trip = World(4242), village: Text? = none
  while not trip.is_over() {
    trip.step(if trip.distance < 30.0 { 0.1 } else { 5.0 })
    made = trip.progress() else continue
    (sewn, words) =
      (Whereabouts(records.merge(none, 4242, made, Moment.epoch())), narration.caption(trip))
    if words.now.cut_text(", at ").1 is some(name) { village = name.replace(".", "") }
    expect sewn.village == village
    if trip.stopped_for is none {
      expect words.now.contains(" as {sewn.country.title}")
      expect " {words.next}".ends_with(" {sewn.to_go}.")
    } else {
      expect sewn.country == :sea
      expect sewn.to_go == (if trip.is_over() { "Finished" } else { "At the sea" })
    }
  }

  expect village == "Castoff"
}
