// Charts of things that people have made. chart.stet says what their letters mean.
import ../chart { Chart }

pub const tractor = Chart("""
  .ttttt......
  .t.w.t...k..
  .t.g.t...k..
  .kkktttttttt
  kkskktttttty
  kssskddddkk.
  kkskk...kssk
  .kkk.....kk.
  """)

pub const barn = Chart("""
  ....ggggg....
  ..ggggggggg..
  .gggtttttggg.
  ggttttwttttgg
  .ttttttttttt.
  .tttwwwwwttt.
  .tttwdwdwttt.
  .tttwwdwwttt.
  .tttwdwdwttt.
  """)

pub const windmill = Chart("""
  ...ddd...
  ..ddddd..
  ..ttttt..
  ..wwwws..
  ..wwyws..
  ..wwwws..
  .wwwwwss.
  .wwwwwss.
  .wwwywss.
  .wwwwwss.
  wwwwwwwss
  wwwbbbwss
  wwwbbbwss
  """)

pub const castle = Chart("""
  s.s.s..........
  ssssg..........
  ssksg.....s.s.g
  ssssg.....ssssg
  ssssgs.s.sssksg
  ssksgsssssssssg
  ssssgsskksssssg
  ssssgsskksssssg
  """)

pub const snowman = Chart("""
  ..kkk..
  .kkkkk.
  ..WWW..
  ..WWWr.
  b.ttt.b
  .WWWtW.
  .WWkWW.
  .WWWWW.
  ..SSS..
  """)

pub const boat = Chart("""
  .....b....
  ....wb....
  ...wwbt...
  ...wwbtt..
  ..wwwbtt..
  .wwwwbttt.
  .....b....
  dddddddddd
  .dddddddd.
  """)

pub const beach_hut = Chart("""
  ....w....
  ..wwtww..
  wwtttttww
  .lllllll.
  .ttwwwtt.
  .llwwwll.
  .ttwwwtt.
  .b.....b.
  """)

pub const lighthouse = Chart("""
  ....r....
  ...rrr...
  ..rrrrr..
  ..kyyyk..
  ..kyyyk..
  .kkkkkkk.
  ..wwwws..
  ..wwwws..
  ..rrrrr..
  ..rrkrr..
  ..rrrrr..
  ..wwwws..
  ..wwwws..
  .wwwwwss.
  .rrrrrrr.
  .rrrkrrr.
  .rrrrrrr.
  .wwwwwss.
  .wwwbwss.
  .wwwbwss.
  GGGGGGGGG
  GGGGGGGGG
  """)
