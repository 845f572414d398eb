// Reads an expression from text, in the form in which it's printed.

import big { Integer }
import scan { ParseError, Scanner }
import system
import ./comparison { Comparison }
import ./expr { Expr, Test }

// Deeper text is refused so that it can't overflow the stack.
const max_nesting = 500

const no_comparison = "expected <, <=, >, >=, == or !="

const digits = ascii_set("0123456789")
const name_bytes = ascii_set_where(c => c is 'a'..='z' | 'A'..='Z' | '0'..='9' | '_')

pub fn parse(text: Str) -> Expr fails ParseError {
  var input = scan.new(text)
  expr = parse_terms(edit input) catch TooDeep(_) { fail too_deep(input) }
  input.expect_end()
  expr
}

// Facts are written as the test of an `if` is. This refuses what the tree wouldn't show, and
// closing/facts.stet refuses the rest.
pub fn parse_facts(text: Str) -> Test fails ParseError {
  var input = scan.new(text)

  // In a tree, n*2^-1 is the same as n/2.
  if text.find('^') is some(at) { fail input.error_at(at, "a fact can't have a power") }
  facts = parse_test(edit input, parse_simple_test(edit input)) catch error {
    fail match error {
      TooDeep(_) => too_deep(input)
      // A fact can't use !=, so that isn't suggested.
      ParseError(e) if e.message == no_comparison => input.error("expected <, <=, >, >= or ==")
      ParseError(e) => e
    }
  }

  if input.skip_to_token() is none { return facts }
  rest = input.offset()
  if parse_comparison(edit input) is none {
    fail input.error("expected `and`, or the end of the facts")
  }

  fail input.error_at(rest, "comparisons can't be chained, so join them by `and`")
}

fn too_deep(input: Scanner) -> ParseError {
  input.error("this is nested more than {max_nesting} deep")
}

// `start` is the first atom, if that has been read already.
// allow(deep-input): parse.tests has the deepest text that both of the limits allow.
fn parse_terms(edit input: Scanner, take start: Expr? = none) -> Expr {
  var terms: List<Expr> = [parse_factors(edit input, start)]
  loop {
    if input.eat_token("+") {
      terms.push(parse_factors(edit input))
    } else if input.eat_token("-") {
      terms.push(parse_factors(edit input).negated())
    } else {
      return Expr.total(terms)
    }
  }
}

fn parse_factors(edit input: Scanner, take start: Expr? = none) -> Expr {
  var factors: List<Expr> = [parse_power(edit input, start)]
  loop {
    if input.eat_token("*") {
      factors.push(parse_power(edit input))
    } else if input.eat_token("/") {
      factors.push(parse_power(edit input).reciprocal())
    } else {
      return Expr.product(factors)
    }
  }
}

// As in mathematics, -a^b is -(a^b), and a^b^c is a^(b^c).
fn parse_power(edit input: Scanner, take start: Expr? = none) -> Expr {
  max_depth max_nesting

  if start is none and input.eat_token("-") {
    return match parse_power(edit input) {
      :number(number) => :number(number.neg())
      operand => operand.negated()
    }
  }

  base = start else parse_atom(edit input)
  if input.eat_token("^") { :power(base, parse_power(edit input)) } else { base }
}

fn parse_atom(edit input: Scanner) -> Expr {
  if input.eat_token("(") { return parse_last_argument(edit input) }
  if Integer.parse_decimal(input.eat_word(digits), system.no_limit) is some(number) {
    return Expr.from_integer(number)
  }

  start = input.offset()
  name = parse_name(edit input, "a number, a name or (")
  if not input.eat_token("(") { return :variable(name) }
  match name {
    "sum" => parse_sum(edit input)
    "if" => parse_if(edit input)
    "floor" => :floor(parse_last_argument(edit input))
    "ceil" => :ceil(parse_last_argument(edit input))
    "mod" => :mod(parse_argument(edit input), parse_last_argument(edit input))
    "min" => paired(parse_two_or_more(edit input), (a, b) => Expr.min(a, b))
    "max" => paired(parse_two_or_more(edit input), (a, b) => Expr.max(a, b))
    else => fail input.error_at(start, "expected sum, if, floor, ceil, mod, min or max before (")
  }
}

fn parse_sum(edit input: Scanner) -> Expr {
  counter = parse_name(edit input, "the counter's name")
  input.expect_token(",")
  low = parse_argument(edit input)
  high = parse_argument(edit input)
  next = parse_terms(edit input)
  if input.eat_token(",") {
    return :stepped_sum(counter, low, high, next, parse_last_argument(edit input))
  }

  input.expect_token(")")
  :sum(counter, low, high, next)
}

fn parse_if(edit input: Scanner) -> Expr {
  test = parse_test(edit input, parse_simple_test(edit input))
  input.expect_token(",")
  then = parse_terms(edit input)
  if input.eat_token(",") { return :if_else(test, then, parse_last_argument(edit input)) }
  input.expect_token(")")
  if test is :compare(high, :at_least, low) { return :if_at_most(low, high, then) }
  Expr.choice(test, then, Expr.from_int(0))
}

// Reads any tests that are joined to the first one.
fn parse_test(edit input: Scanner, take first: Test) -> Test {
  var options: List<Test> = [parse_ands(edit input, first)]
  while input.eat_keyword("or", name_bytes) {
    options.push(parse_ands(edit input, parse_simple_test(edit input)))
  }

  paired(options, (a, b) => Test.either(a, b))
}

fn parse_ands(edit input: Scanner, take first: Test) -> Test {
  var needs: List<Test> = [first]
  while input.eat_keyword("and", name_bytes) { needs.push(parse_simple_test(edit input)) }

  paired(needs, (a, b) => Test.both(a, b))
}

// Reads a comparison, or a test in parentheses.
fn parse_simple_test(edit input: Scanner) -> Test {
  match parse_test_or_side(edit input) {
    :test(test) => test
    :side(_) => fail input.error(no_comparison)
  }
}

type TestOrSide = test(Test) | side(Expr)

// A ( may open a test, as in (a < b or c < d), or else part of a side, as in (a + b)/2 < c.
fn parse_test_or_side(edit input: Scanner) -> TestOrSide {
  max_depth max_nesting

  var start: Expr? = none
  if input.eat_token("(") {
    inside: TestOrSide = match parse_test_or_side(edit input) {
      :test(first) => :test(parse_test(edit input, first))
      side => side
    }

    input.expect_token(")")
    :side(atom) = inside else return inside
    start = atom
  }

  left = parse_terms(edit input, start)
  comparison = parse_comparison(edit input) else return :side(left)
  :test(:compare(left, comparison, parse_terms(edit input)))
}

fn parse_comparison(edit input: Scanner) -> Comparison? {
  for comparison in Comparison.all {
    if input.eat_token(comparison.symbol) { return comparison }
  }

  none
}

// Joins one or more items two at a time. The tree is balanced, so a long list isn't deep.
// allow(may-not-terminate): each half is shorter than the whole.
fn paired<T: Owned>(take items: List<T>, join: fn(take T, take T) -> T) -> T {
  if items.size < 2 { return items.pop() else panic("there's at least one item") }
  second_half = items.split_off(items.size / 2)
  join(paired(items, join), paired(second_half, join))
}

fn parse_two_or_more(edit input: Scanner) -> List<Expr> {
  var arguments: List<Expr> = [parse_argument(edit input), parse_terms(edit input)]
  while input.eat_token(",") { arguments.push(parse_terms(edit input)) }

  input.expect_token(")")
  arguments
}

fn parse_argument(edit input: Scanner) -> Expr {
  argument = parse_terms(edit input)
  input.expect_token(",")
  argument
}

fn parse_last_argument(edit input: Scanner) -> Expr {
  argument = parse_terms(edit input)
  input.expect_token(")")
  argument
}

fn parse_name(edit input: Scanner, expected: Str) -> Text {
  if not (input.skip_to_token() is some(first) and name_bytes.has(first) and not first.is_digit()) {
    fail input.error("expected {expected}")
  }

  input.eat_word(name_bytes)
}
