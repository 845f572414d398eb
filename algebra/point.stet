// What the names stand for, in claims. None of this runs.

import ./whole { Values }

// A caller's values, in which names may then be set to other numbers, as a sum sets its counter.
pub spec type Point = given(Values) | changed(Point, Text, Int)

// A name that has no value counts as zero, so that claims hold for any Point.
pub spec fn value_of(name: Str, point: Point) -> Int {
  match point {
    :given(values) => if values.get(name) is some(value) { value.value() } else { 0 }
    :changed(earlier, own, value) => if own == name { value } else { value_of(name, earlier) }
  }
}

pub spec fn Point.set(self, name: Str, value: Int) -> Point { :changed(self, name, value) }

// Whether two points agree on every name, except perhaps one.
pub spec fn are_alike(a: Point, b: Point, name: Str) -> Bool {
  every other: Text { other == name or value_of(other, a) == value_of(other, b) }
}
