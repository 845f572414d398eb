// Checks what's printed under random facts, by reading the lines back.

import random { Rng }
import sums
import ./support/chance { one_of }
import ./support/checks { formula_of }
import ./support/coder { coded_nest }
import ./support/model { text_of }
import ./support/points
import ./support/points
import ./support/sampler { Sampler }

// Stands for a*m + b*n + c >= 0.
data Bound { a: Int, b: Int, c: Int }

fn Bound.holds(self, m: Int, n: Int) -> Bool { @a * m + @b * n + @c >= 0 }

fn Bound.opposite(self) -> Bound { Bound { a: -@a, b: -@b, c: -@c - 1 } }

fn Bound.tightened(self) -> Bound {
  common = max(@a.gcd(@b), 1)
  Bound { a: @a / common, b: @b / common, c: @c.floor_div(common) }
}

// Whether some multiples add up to a contradiction. It cancels m in every way, and then n.
fn contradict(bounds: [Bound]) -> Bool {
  without_first(without_first(bounds)).any(bound => bound.c < 0)
}

// The second name takes the place of the first.
fn without_first(bounds: [Bound]) -> List<Bound> {
  var rest = List<Bound>()
  for x in bounds {
    if x.a == 0 { rest.push(Bound { a: x.b, b: 0, c: x.c }) }
    for y in bounds.filter(each => x.a > 0 and each.a < 0) {
      rest.push(Bound { a: x.a * y.b - y.a * x.b, b: 0, c: x.a * y.c - y.a * x.c })
    }
  }

  rest
}

// Returns some facts as text, and as bounds.
fn random_facts(edit rng: Rng) -> (Text, List<Bound>) {
  var texts = List<Text>(), bounds = List<Bound>()
  for _ in 0..=rng.below(3) {
    (a, b, c, d) = (rng.below(5) - 2, rng.below(5) - 2, rng.below(9) - 4, 1 + rng.below(2))
    symbol = one_of(["<", "<=", ">", ">=", "=="], edit rng)
    texts.push("({a}*m + {c})/{d} {symbol} n*{b}")
    (at_least, at_most) = (Bound { a, b: -b * d, c }, Bound { a: -a, b: b * d, c: -c })
    if symbol is ">=" | "==" { bounds.push(at_least) }
    if symbol is "<=" | "==" { bounds.push(at_most) }
    if symbol == "<" { bounds.push(at_least.opposite()) }
    if symbol == ">" { bounds.push(at_most.opposite()) }
  }

  (texts.join(" and "), bounds.map(bound => bound.tightened()))
}

data Line { value: Text, conditions: List<Text>, bounds: List<Bound> }

fn read_line(text: Str) -> Line {
  (value, some(rest)) = text.cut_text("  if ")
    else return Line { value: text, conditions: [], bounds: [] }
  conditions = rest.split_text(" and ").map(condition => "{condition}")
  Line { value, conditions, bounds: conditions.map(condition => read_bound(condition)) }
}

fn read_bound(condition: Str) -> Bound {
  slack = match condition.cut_text("<=") {
    (low, some(high)) => "{high} - ({low})"
    else => "{condition.replace(">=", "- (")})"
  }

  c = side_at(slack, 0, 0)
  Bound { a: side_at(slack, 1, 0) - c, b: side_at(slack, 0, 1) - c, c }
}

fn side_at(text: Str, m: Int, n: Int) -> Int {
  value = sums.evaluate(sums.parse(text), sums.values([("m", m), ("n", n)]))
  value.to_int() else panic("a condition is made of small whole numbers")
}

fn Line.applies(self, m: Int, n: Int) -> Bool { @bounds.all(bound => bound.holds(m, n)) }

fn Line.is_part_of(self, full: Line) -> Bool {
  @value == full.value and @conditions == full.conditions.filter(each => @conditions.has(each))
}

fn expect_just_enough_printed(sum: Str, facts: Str, known: [Bound]) {
  var points = List<(Int, Int)>()
  for m in -8..=8 {
    for n in -8..=8 {
      if known.all(bound => bound.holds(m, n)) { points.push((m, n)) }
    }
  }

  formula = sums.close_with_facts(sums.parse(sum), facts) catch :contradictory {
    expect points == []
    return
  }

  plain = formula_of(sum)
  expect not contradict(known)
  expect formula.cases == plain.cases and formula.open_sums == plain.open_sums

  // Nothing that's needed is left out.
  (long, short) = ("{plain}".lines().map(read_line), "{formula}".lines().map(read_line))
  for (m, n) in points {
    applying = short.filter(line => line.applies(m, n))
    expect applying.size == 1
    expect long.any(line => line.applies(m, n) and applying[0].is_part_of(line))
  }

  // Nothing needless is printed, and the rest keeps its order and text.
  var next = 0
  for line in short {
    expect not contradict(known + line.bounds)
    for at, bound in line.bounds {
      expect not contradict(known + line.bounds[..at] + [bound.opposite()] + line.bounds[at + 1..])
    }

    next += 1 + (long[next..].find_where(full => line.is_part_of(full)) else panic("it's in order"))
  }
}

test "just what's needed is printed, for any nest and any facts" (seed: u64) {
  set_time_limit(120s)
  var sampler = Sampler { rng: random.new(seed), is_wild: seed % 3 == 0 }
  tree = if seed % 3 == 1 { coded_nest(seed, 1) } else { sampler.nest(2) }
  (facts, known) = random_facts(edit sampler.rng)

  // The facts name both parameters, which the nest may not.
  expect_just_enough_printed("{text_of(tree)} + 0*(m + n)", facts, known)
}

test "a condition is dropped even if it takes many facts together" {
  // The facts add up to say that the total is at least 0. They're met if every name is 0, or is 1.
  total = "a + b + c + d + e + f"
  var rng = random.new(1), facts = "", rest = "{total}"
  for _ in 0..50 {
    gaps = ["a", "b", "c", "d", "e"].map(name => "{rng.below(9) - 4}*({name} - f)").join(" + ")
    facts += "{gaps} + f/10 >= 0 and "
    rest += " - ({gaps} + f/10)"
  }

  facts += "{rest} >= 0"
  tree = sums.parse("if({total} >= 0, 7) + if({total} >= 1, 1)")
  expect "{sums.close_with_facts(tree, facts)}" == "8  if {total} >= 1\n7  if {total} <= 0"
  expect sums.close_with_facts(tree, "{facts} and {total} < 0") fails :contradictory
}
