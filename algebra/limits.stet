// How far to multiply things out. No input is refused for passing one of these. A power is kept as
// it is instead, and a sum is left in place with the obstacle `over_limit`.
pub data Limits {
  // The highest degree that raising to a power may give, as in (i + 1)^1000.
  max_degree: u32 = 1000,
  // The size of the largest power of a number to work out, as in 2^1000000.
  max_bits: u32 = 1_000_000,
  // The most remainders to split a counter into, as floor(3*i/4096) splits i into 4096.
  max_period: u32 = 4096,
}
