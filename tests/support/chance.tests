// What the makers of random sums share.

import random { Rng }

pub fn one_of<T: Owned + Copy>(choices: [T], edit rng: Rng) -> T {
  choices[rng.below(choices.size)]
}
