// The ways in which a test can compare two fractions.

import ../algebra/fraction { Fraction }
import ../algebra/ratio { Ratio }

// A symbol comes before any other that it starts with, so that a reader can try them in order.
pub table Comparison | symbol: Str {
  at_most            | "<="
  at_least           | ">="
  less               | "<"
  greater            | ">"
  equal              | "=="
  unequal            | "!="
}

pub spec fn Comparison.holds(self, a: Ratio, b: Ratio) -> Bool {
  match self {
    :at_most => a.is_at_most(b)
    :at_least => b.is_at_most(a)
    :less => not b.is_at_most(a)
    :greater => not a.is_at_most(b)
    :equal => a == b
    :unequal => a != b
  }
}

pub fn Comparison.is_met(self, a: Fraction, b: Fraction) -> Bool {
  claim result == @holds(a.value(), b.value()) by { ratio.compare(a.value(), b.value()) }

  match self {
    :at_most => not b.sub(a).is_negative()
    :at_least => not a.sub(b).is_negative()
    :less => a.sub(b).is_negative()
    :greater => b.sub(a).is_negative()
    :equal => a.sub(b).is_zero()
    :unequal => not a.sub(b).is_zero()
  }
}

pub fn Comparison.opposite(self) -> Comparison {
  match self {
    :at_most => :greater
    :at_least => :less
    :less => :at_least
    :greater => :at_most
    :equal => :unequal
    :unequal => :equal
  }
}
