const sample = Thread { land_end: vec2(0, 30), sweater_end: vec2(30, 55), time: 4 }

test "a white stitch slides along the strand toward the land" {
  wools: List<Wool> = [:frost, :frost, :frost, :white, :frost, :frost, :frost, :frost]
  white = srgb(Wool.white.color)
  expect sample.pieces(wools, 0).find_where(piece => piece.color == white) == 48
  expect sample.pieces(wools, 0.5).find_where(piece => piece.color == white) == 40
}

test "however it's pulled, the thread inside the bus stays put" {
  pulled = Thread { ..sample, twang: Twang { pull: vec2(9, -15) } }
  expect pulled.point_at(0.8) == sample.point_at(0.8)
    and pulled.point_at(0.3) != sample.point_at(0.3)
}
