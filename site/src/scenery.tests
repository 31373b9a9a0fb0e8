import ./charts/nature
import ./country { Country }

fn first_region(picture: Scenery, country: Country) -> Region {
  picture.regions.first_where(place => place.country == country) else panic("no such region")
}

test "the hills run on from one country into the next, with no cliff" (seed: Seed) {
  regions = Scenery(Sweater(seed), seed).regions
  for k in 1..regions.size {
    border = regions[k].start
    for ridge in Ridge.all {
      expect (ridge.top(regions[k - 1], border - 1) - ridge.top(regions[k], border)).abs() <= 1
    }
  }
}

test "snow is in the sky only where the wool is white" {
  picture = Scenery(Sweater(1), 1)
  place = first_region(picture, :snowfall)
  for x in place.start + 150..place.start + 170 {
    expect picture.picture(x, :white)[..30].has(purl(Wool.white.color))
    expect not picture.picture(x, place.wool)[..15].has(purl(Wool.white.color))
  }
}

test "mountains stand far higher than wheat" (seed: Seed) {
  picture = Scenery(Sweater(seed), seed)
  (mountains, wheat) = (first_region(picture, :mountains), first_region(picture, :wheat))
  expect List
    .filled_by(288, x => Ridge.far.top(mountains, mountains.start + x))
    .any(top => top < 20)
  expect List.filled_by(288, x => Ridge.far.top(wheat, wheat.start + x)).all(top => top > 25)
}

test "every motif keeps off the selvedges and the road, and inside one country" (seed: Seed) {
  picture = Scenery(Sweater(seed), seed)
  for motif in picture.motifs {
    (from, to) = if motif.layer == :border { (road_bottom, 74) } else { (2, road_top) }
    expect from <= motif.top and motif.top + motif.chart.height() <= to
    expect motif.right() <= picture.region_at(motif.left).end
  }
}

test "the nearest sheep are knitted into the pasture, just as they're charted" {
  picture = Scenery(Sweater(1), 1)
  place = first_region(picture, :pasture)
  flock = picture.motifs.filter(
    motif => motif.chart == nature.sheep
      and motif.layer == :on(:near)
      and place.start <= motif.left < place.end
  )
  expect flock.size > 3
  for sheep in flock {
    stitches = picture.picture(sheep.left + 1, place.wool)[sheep.top..sheep.top + 4]
    expect stitches == [purl(0xfdf6e6), purl(0xfdf6e6), purl(0xfdf6e6), knit(0x2c2733)]
  }
}
