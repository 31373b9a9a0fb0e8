import ./progress { Progress }

test parse_place {
  "1"                          => 1
  "5759"                       => 5759
  "5760"                       => 5760
  "5761"                       => 5760
  "18446744073709551617"       => 5760
  "00000000000000000000000288" => 288
  "+12"                        => 12
  "0"                          => none
  "-0"                         => none
  "-5"                         => none
  "-99999999999999999999999"   => none
  "99999999999999999999999.5"  => none
  "2.5"                        => none
  "1e3"                        => none
  " 12"                        => none
  "wool"                       => none
  "+"                          => none
  ""                           => none
}

test "all trip long, a link leads to the land, strand and sweater that were driven to" {
  set_time_limit(3m)
  var driven = World(4242)
  expect link_to(driven) == "/?seed=4242"
  while driven.stopped_for is none {
    driven.step(97.3)
    place = parse_place(link_to(driven).cut_last('=').1 else "") else panic("it has no place")
    linked = World.taken_up(4242, Progress { courses: F64(place) })
    expect linked.land == driven.land and linked.design == driven.design
  }
}
