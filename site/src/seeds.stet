// The numbers that sweaters are made from. No two of them make the same one.
pub const seed_count = 1_000_000

pub type Seed = Int where 0 <= it < seed_count

// A whole number stands for its remainder, even if it's too long for an Int.
pub fn parse(text: Str) -> Seed? {
  claim (result is none) == (parsed_int(text) is none)
  claim if parsed_int(text) is some(number) and result is some(seed) {
    seed == number.floor_mod(seed_count)
  }

  is_negative = text.starts_with("-")
  has_sign = is_negative or text.starts_with("+")
  remainder = try remainder_of(text.bytes[Int(has_sign)..])
  if is_negative { (-remainder).floor_mod(seed_count) } else { remainder }
}

fn remainder_of(digits: [u8]) -> Seed? {
  if digits.is_empty() or not digits.all(digit => digit.is_digit()) { return none }
  var remainder: Seed = 0
  for k, digit in digits {
    invariant remainder == value_of_digits(digits[..k], 10) % seed_count

    remainder = (remainder * 10 + Int(digit - '0')) % seed_count
  }

  remainder
}

// The first seed that isn't taken, counting on from `start` and round past the last.
pub fn first_free(start: Seed, taken: Set<Seed>) -> Seed? {
  claim if result is some(seed) {
    not taken.has(seed)
  } else {
    every seed: Seed { taken.has(seed) }
  }

  for seed in start..seed_count {
    if not taken.has(seed) { return seed }
  }

  for seed in 0..start {
    if not taken.has(seed) { return seed }
  }

  none
}
