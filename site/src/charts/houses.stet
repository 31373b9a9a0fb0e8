// Charts of the buildings in a village. chart.stet says what their letters mean.
import ../chart { Chart }

pub const cottage = Chart("""
  ........c...
  ..gggggggg..
  .gggggggggg.
  gggggggggggg
  .tttttttttt.
  .tyyttggtyt.
  .tyyttggttt.
  .dddddggddd.
  """)

pub const thatch = Chart("""
  ...c.........
  ..HHHHHHHHH..
  .HHHHHHHHHHH.
  HHHHHHHHHHHHH
  .wwwwwwwwwww.
  .wyywrrwwyyw.
  .wyywrrwwyyw.
  .ssssrrsssss.
  """)

pub const tall_house = Chart("""
  ....r.c..
  ...rrrr..
  ..rrtrr..
  .rrtytrr.
  rrtttttrr
  .ttttttt.
  .tytttyt.
  .ttttttt.
  .tytggtt.
  .dddggdd.
  """)

pub const inn = Chart("""
  ..c.............
  .rrrrrrrrrrr....
  rrrrrrrrrrrrr...
  .wwwwwwwwwww....
  .wyywwywwyywkkkk
  .sssssssssss.hh.
  .ttttttttttt.hh.
  .tyytggttyyt....
  .ddddggddddd....
  """)

pub const church = Chart("""
  ..h...........
  ..g...........
  ..g...........
  .ggg..........
  .ggg..........
  ggggg.........
  wwwws.........
  wwkws.........
  wwkws.........
  wwwwsrrrrrrr..
  wwwwsrrrrrrrr.
  wwywsrrrrrrrrr
  wwwwswwwwwwww.
  wwgwswywywyww.
  wgggswywywyww.
  sgggsssssssss.
  """)
