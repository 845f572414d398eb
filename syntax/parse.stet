// Reads an expression from text, in the form in which it's printed.

import big { Integer }
import scan { ParseError, Scanner }
import system
import ./expr { Expr }

// Deeper text is refused so that it can't overflow the stack.
const max_nesting = 500

const digits = ascii_set("0123456789")
const name_bytes = ascii_set_where(c => c is 'a'..='z' | 'A'..='Z' | '0'..='9' | '_')

pub fn parse(text: Str) -> Expr fails ParseError {
  var input = scan.new(text)
  expr = parse_terms(edit input) catch TooDeep(_) {
    fail input.error("this is nested more than {max_nesting} deep")
  }

  input.expect_end()
  expr
}

fn parse_terms(edit input: Scanner) -> Expr {
  var terms: List<Expr> = [parse_factors(edit input)]
  loop {
    if input.eat_token("+") {
      terms.push(parse_factors(edit input))
    } else if input.eat_token("-") {
      terms.push(parse_factors(edit input).negated())
    } else {
      return Expr.total(terms)
    }
  }
}

fn parse_factors(edit input: Scanner) -> Expr {
  var factors: List<Expr> = [parse_power(edit input)]
  loop {
    if input.eat_token("*") {
      factors.push(parse_power(edit input))
    } else if input.eat_token("/") {
      factors.push(parse_power(edit input).reciprocal())
    } else {
      return Expr.product(factors)
    }
  }
}

// As in mathematics, -a^b is -(a^b), and a^b^c is a^(b^c).
fn parse_power(edit input: Scanner) -> Expr {
  max_depth max_nesting

  if input.eat_token("-") {
    return match parse_power(edit input) {
      :number(number) => :number(number.neg())
      operand => operand.negated()
    }
  }

  base = parse_atom(edit input)
  if input.eat_token("^") { :power(base, parse_power(edit input)) } else { base }
}

fn parse_atom(edit input: Scanner) -> Expr {
  if input.eat_token("(") { return parse_last_argument(edit input) }
  if Integer.parse_decimal(input.eat_word(digits), system.no_limit) is some(number) {
    return Expr.from_integer(number)
  }

  start = input.offset()
  name = parse_name(edit input, "a number, a name or (")
  if not input.eat_token("(") { return :variable(name) }
  match name {
    "sum" => parse_sum(edit input)
    "if" => parse_if(edit input)
    "floor" => :floor(parse_last_argument(edit input))
    else => fail input.error_at(start, "expected sum, if or floor before (")
  }
}

fn parse_sum(edit input: Scanner) -> Expr {
  counter = parse_name(edit input, "the counter's name")
  input.expect_token(",")
  low = parse_argument(edit input)
  high = parse_argument(edit input)
  :sum(counter, low, high, parse_last_argument(edit input))
}

fn parse_if(edit input: Scanner) -> Expr {
  left = parse_terms(edit input)
  is_reversed = input.eat_token(">=")
  if not is_reversed and not input.eat_token("<=") { fail input.error("expected <= or >=") }
  right = parse_argument(edit input)
  body = parse_last_argument(edit input)
  if is_reversed { :if_at_most(right, left, body) } else { :if_at_most(left, right, body) }
}

fn parse_argument(edit input: Scanner) -> Expr {
  argument = parse_terms(edit input)
  input.expect_token(",")
  argument
}

fn parse_last_argument(edit input: Scanner) -> Expr {
  argument = parse_terms(edit input)
  input.expect_token(")")
  argument
}

fn parse_name(edit input: Scanner, expected: Str) -> Text {
  if not (input.skip_to_token() is some(first) and name_bytes.has(first) and not first.is_digit()) {
    fail input.error("expected {expected}")
  }

  input.eat_word(name_bytes)
}
