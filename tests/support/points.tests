// The values of the parameters at which formulas are checked.

import random

pub type Point = Map<Text, Int>

// No loop this long would finish, and no power this high can be worked out.
pub const far = 1_000_000_000_000

pub fn from_to(low: Int, high: Int) -> List<Int> { List.filled_by(high - low + 1, at => low + at) }

// Every way to give each name one of its values.
pub fn grid(axes: [(Text, List<Int>)]) -> List<Point> {
  var points: List<Point> = [Point()]
  for (name, values) in axes {
    points = points.flat_map(point => values.map(value => with_value(point, name, value)))
  }

  points
}

fn with_value(take point: Point, name: Str, value: Int) -> Point {
  point[name] = value
  point
}

// Each m and n from -reach to reach.
pub fn around_zero(reach: Int) -> List<Point> {
  grid([("m", from_to(-reach, reach)), ("n", from_to(-reach, reach))])
}

// Random points, at which each name is from its lowest value to its highest.
pub fn scattered(count: Size, seed: u64, axes: [(Text, Int, Int)]) -> List<Point> {
  var rng = random.new(seed)
  List.filled_by(count, _ => {
    var point = Point()
    for (name, lowest, highest) in axes { point[name] = lowest + rng.below(highest - lowest + 1) }
    point
  })
}

// Random points near zero, for a tree that has fixed expressions in k and p.
pub fn scattered_with_rates(seed: u64) -> List<Point> {
  scattered(40, seed, [("m", -4, 4), ("n", -4, 4), ("k", -1, 2), ("p", -1, 2)])
}

// The ranges may be empty, and the rates k and p may be zero.
pub const rate_points: List<Point> = [(1, 0), (1, 5), (2, 2), (9, 7)].flat_map(((m, n)) => grid([
  ("m", [m]),
  ("n", [n]),
  ("k", from_to(0, 3)),
  ("p", from_to(0, 3)),
]))
