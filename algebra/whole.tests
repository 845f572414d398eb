import random

fn plain_gcd(a: Integer, b: Integer) -> Integer {
  var x = a.abs(), y = b.abs()
  while x.div_rem_floor(y) is some(division) { (x, y) = (y, division.remainder) }
  x
}

// The proof that fractions are in lowest terms takes this for granted.
test "the library's gcd agrees with Euclid's algorithm, at any size" (seed: u64) {
  var rng = random.new(seed)
  [a, b, common] = List.filled_by(3, _ => {
    limbs = List.filled_by(
      rng.below(9),
      _ => [0, 1, u64.max_value(), u64(rng.below(1 << 62))][rng.below(4)],
    )
    Integer.from_sign_and_magnitude(rng.below(2) == 0, Nat.from_limbs(limbs))
  }) else panic("there are three")

  expect gcd(a, b) == plain_gcd(a, b)
  expect gcd(a.mul(common), b.mul(common)) == plain_gcd(a.mul(common), b.mul(common))
}
