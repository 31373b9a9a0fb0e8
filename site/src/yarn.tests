import ./seeds { Seed }

test "a pull takes the sweater's next stitch, and gives the land the strand's oldest" {
  var yarn = Yarn(Sweater(1))
  for _ in 0..trip_stitches {
    before = copy yarn
    yarn.pull()
    expect yarn.knitted.last() == before.strand.first()
    expect yarn.strand.last() == before.worn.first()
  }
}

test "the trip ends with only collar left to wear" (seed: Seed) {
  design = Sweater(seed)
  var yarn = Yarn(design)
  for _ in 0..trip_stitches { yarn.pull() }

  collar = design.stripe_at(sweater.collar_row)
  expect collar.country == :sea
  expect yarn.worn == List.filled(40, collar.wool)
}
