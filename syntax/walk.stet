// The numbers that a counter takes in a sum with a step, for claims. None of this runs.

import ../algebra/ratio { Ratio, exactly }

// The counter begins at `first`, and goes on by `step` until it's past `last`.
pub spec data Walk { first: Int, last: Int, step: Int }

pub spec fn is_step(step: Ratio) -> Bool { step.is_whole() and step != exactly(0) }

// Each end is rounded toward the other.
pub spec fn Walk.of(start: Ratio, end: Ratio, step: Ratio) -> Walk {
  if step.floor() > 0 {
    Walk { first: start.ceil(), last: end.floor(), step: step.floor() }
  } else {
    Walk { first: start.floor(), last: end.ceil(), step: step.floor() }
  }
}

pub spec fn Walk.after(self, steps: Int) -> Int { @first + @step * steps }

// How many numbers it takes. It's zero or less if there are none.
pub spec fn Walk.count(self) -> Int {
  opaque

  if @step == 0 { return 0 }
  1 + if @step > 0 { (@last - @first).floor_div(@step) } else { (@first - @last).floor_div(-@step) }
}

// The count covers just the numbers that aren't past the end.
pub proof fn goes_on(walk: Walk, steps: Int) {
  require walk.step != 0

  next = walk.after(steps)
  claim (steps < walk.count()) == if walk.step > 0 { next <= walk.last } else { next >= walk.last }
}
