import ./sweater { Sweater }

test parse {
  "007"                  => 7
  "+1000012"             => 12
  "-0"                   => 0
  "-3000000"             => 0
  "9223372036855000000"  => 0
  "-9223372036854775808" => 224_192
  "123456789012345678901234567890123456789012345" => 12_345
  ""                     => none
  "-"                    => none
  "--1"                  => none
  "1.5"                  => none
  "wool1234567"          => none
}

test "two numbers that have different remainders make different sweaters" {
  expect parse("10789926").map(seed => Sweater(seed).stitches) == Sweater(789_926).stitches
  expect Sweater(789_926).stitches != Sweater(636_849).stitches
}

test "the search for a free seed goes round past the last" {
  taken: List<Seed> = [999_998, 999_999, 0, 2]
  expect first_free(999_998, Set.of(taken)) == 1 and first_free(3, Set.of(taken)) == 3
}
