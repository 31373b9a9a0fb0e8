// The numbers that sweaters are made from. No two of them make the same one.
pub const seed_count = 1_000_000

pub type Seed = Int where 0 <= it < seed_count
