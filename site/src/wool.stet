// The wools that a sweater can be knitted from. Colors are written as in CSS.

pub table Wool | color: u32 {
  peat         | 0x86573a
  chestnut     | 0x9e5c38
  mustard      | 0xe2a826
  moss         | 0x7aa543
  fern         | 0x55a05a
  slate        | 0x5b7199
  thistle      | 0x75689f
  frost        | 0x7fa3cc
  pewter       | 0x8794b3
  pine         | 0x2c6b4c
  spruce       | 0x27676a
  lichen       | 0xb5cc7a
  lavender     | 0x8f6cc9
  heather      | 0xaa5c9c
  blossom      | 0xee9db4
  coral        | 0xf29c8e
  teal         | 0x2a9aa0
  kingfisher   | 0x2f93bd
  mist         | 0xc4e8e4
  navy         | 0x273468
  damson       | 0x3d2d66
  gold         | 0xffd766
  poppy        | 0xd63c38
  raspberry    | 0xcc3563
  rust         | 0xc4582a
  marmalade    | 0xd9772a
  sand         | 0xe6c88f
  cobalt       | 0x2563ad
  marine       | 0x1c6f9e
  cream        | 0xf4e9cf
  white        | 0xfcfcfa
}
