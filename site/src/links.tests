test parse_place {
  "1"                          => 1
  "5759"                       => 5759
  "5760"                       => 5760
  "5761"                       => 5760
  "18446744073709551617"       => 5760
  "00000000000000000000000288" => 288
  "+12"                        => 12
  "0"                          => none
  "-0"                         => none
  "-5"                         => none
  "-99999999999999999999999"   => none
  "99999999999999999999999.5"  => none
  "2.5"                        => none
  "1e3"                        => none
  " 12"                        => none
  "wool"                       => none
  "+"                          => none
  ""                           => none
}
