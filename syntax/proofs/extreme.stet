part of extreme

// How a third number compares with the min or the max of two.
pub proof fn compares_with_both(x: Ratio, a: Ratio, b: Ratio) {
  claim x.is_at_most(a.min(b)) == (x.is_at_most(a) and x.is_at_most(b))
  claim a.min(b).is_at_most(x) == (a.is_at_most(x) or b.is_at_most(x))
  claim x.is_at_most(a.max(b)) == (x.is_at_most(a) or x.is_at_most(b))
  claim a.max(b).is_at_most(x) == (a.is_at_most(x) and b.is_at_most(x))

  ratio.compare(a, b)
  ratio.order_chains(x, a, b)
}

pub proof fn adds_to_both(extreme: Extreme, a: Ratio, b: Ratio, c: Ratio) {
  claim c.plus(extreme.of(a, b)) == extreme.of(c.plus(a), c.plus(b))

  ratio.adding_keeps_order(a, b, c)
}

pub proof fn scales_both(extreme: Extreme, a: Ratio, b: Ratio, c: Ratio) {
  inner = if c.top < 0 { extreme.opposite() } else { extreme }
  claim inner.of(a, b).times(c) == extreme.of(a.times(c), b.times(c))

  ratio.compare(a, b)
  ratio.compare(a.times(c), b.times(c))
  ratio.scaling_keeps_order(a, b, c)
  ratio.scaling_keeps_order(b, a, c)
}

pub proof fn rounds_both(a: Ratio, b: Ratio) {
  claim a.min(b).floor() == min(a.floor(), b.floor()) and a.min(b).ceil() == min(a.ceil(), b.ceil())
  claim a.max(b).floor() == max(a.floor(), b.floor()) and a.max(b).ceil() == max(a.ceil(), b.ceil())

  ratio.rounding_keeps_order(a, b)
  ratio.rounding_keeps_order(b, a)
}

proof fn picks_from_both(extreme: Extreme, a: Expr, b: Expr, first: [Expr], second: [Expr]) {
  claim every point: Point {
    (x, y) = (meaning(a, point), meaning(b, point))
    if extreme.picks(x, first, point) and extreme.picks(y, second, point) {
      extreme.picks(extreme.of(x, y), first + second, point)
    }
  } by {
    (x, y) = (meaning(a, point), meaning(b, point))
    if extreme.picks(x, first, point) and extreme.picks(y, second, point) {
      prove every argument in first + second {
        extreme.wins().holds(extreme.of(x, y), meaning(argument, point))
      } by {
        compares_with_both(meaning(argument, point), x, y)
      }
    }
  }
}
