// Short ways for tests to write linear expressions in i and n.

import ./index { Index }
import ./linear { Linear }
import ./whole { whole }

// Returns a*i + b*n + c.
pub fn linear(a: Int, b: Int, c: Int) -> Linear {
  Linear.variable("n").times(whole(b)).add(Linear.variable("i").times(whole(a))).plus(whole(c))
}

pub fn index(a: Int, b: Int, c: Int) -> Index { Index { linear: linear(a, b, c) } }
