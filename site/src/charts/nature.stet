// Charts of plants, animals and weather. chart.stet says what their letters mean.
import ../chart { Chart }

pub const cloud = Chart("""
  .......WWWW........
  .....WWWWWWWW......
  ..WWWWWWWWWWWW.WW..
  .WWWWWWWWWWWWWWWWW.
  WWWWWWWWWWWWWWWWWWW
  .SSSSWWSSSSSSWSSSS.
  """)

pub const small_cloud = Chart("""
  ...WWWW....
  .WWWWWWWWW.
  WWWWWWWWWWW
  ..SSSSSSS..
  """)

pub const balloon = Chart("""
  ...twt...
  .ttwtwtt.
  ttwwtwwtt
  ttwwtwwtt
  ttwwtwwtt
  .ttwtwtt.
  ..twtwt..
  ...ddd...
  ...b.b...
  ...bbb...
  """)

pub const tree = Chart("""
  ....LLL....
  ..LLLLTTT..
  .LLLTTTTTT.
  LLTTTTLTTTD
  LTTLTTTTTDD
  TTTTTTTDTDD
  .TTDTbTDDD.
  ...DDbDD...
  .....b.....
  .....b.....
  ....bbb....
  """)

pub const small_tree = Chart("""
  ..LLT..
  .LLTTT.
  LTTTTTD
  TTTTDDD
  .TDbDD.
  ...b...
  ...b...
  """)

pub const poplar = Chart("""
  .L.
  .T.
  LTT
  LTD
  LTD
  TTD
  TTD
  .D.
  .b.
  """)

pub const fir = Chart("""
  ....l....
  ....t....
  ...ltd...
  ..lttdd..
  ...ttd...
  ..lttdd..
  .ltttddd.
  ..tttdd..
  .ltttddd.
  lttttdddd
  ....b....
  ....b....
  """)

pub const small_fir = Chart("""
  ..l..
  ..t..
  .ltd.
  .ttd.
  lttdd
  tttdd
  ..b..
  """)

pub const snowy_fir = Chart("""
  ....W....
  ...WWW...
  ...ttd...
  ..WWtWW..
  .WtttddW.
  ..tttdd..
  .WWttdWW.
  WttttdddW
  ....b....
  """)

pub const marram = Chart("""
  n..n..n
  .n.n.n.
  ..nnn..
  """)

pub const haystack = Chart("""
  ..LLT..
  .LLTTT.
  LLTTTTD
  LTTTTDD
  TTDDDDD
  """)

pub const scarecrow = Chart("""
  ..bbb..
  .bbbbb.
  ...w...
  wrrrrrw
  ..rrr..
  ..rrr..
  ...b...
  ...b...
  """)

pub const stones = Chart("""
  gggggggg.....
  .gs..gs......
  .gs..gs....s.
  .gs..gs...gs.
  .gg..gg...ggs
  """)

pub const sheep = Chart("""
  .WWWW.k.
  WWWWWWkk
  WWWWWW..
  .k..k...
  """)

pub const deer = Chart("""
  .....w.w.
  ......w..
  ......ttt
  w.....tt.
  ttttttt..
  ttttttt..
  d.d..d.d.
  d.d..d.d.
  """)

pub const fox = Chart("""
  .......t.t
  wt.....ttt
  .ttttttttk
  ...ttttw..
  ...k..k...
  """)

pub const swan = Chart("""
  ....ww.
  ....wrr
  w...w..
  wwwww..
  .www...
  """)

pub const whale = Chart("""
  ..........W.W.W..
  ...........WWW...
  ............W....
  tt.tt....tttttt..
  .ttt...ttttttttt.
  ..tttttttttttWttt
  ...ttttttttssssss
  """)
