// Writes an expression as text, with only the parentheses that it needs.

import ./expr { Expr, Test }
import ./extreme { arguments }

// How tightly a piece of text holds together, from loosest to tightest.
type Binding = terms | factors | power | atom

type Printed { text: Text, binding: Binding }

// allow(may-not-terminate): the arguments of a min or a max are parts of it.
pub fn text_of(expr: Expr) -> Text { printed(expr).text }

fn printed(expr: Expr) -> Printed {
  match expr {
    :number(number) => {
      is_plain = number.is_whole() and not number.is_negative()
      Printed { text: "{number}", binding: if is_plain { :atom } else { :factors } }
    }
    :variable(name) => atom(name)
    :add(terms) => printed_terms(terms)
    :multiply(factors) => printed_factors(factors)
    :power(base, exponent) => if is_minus_one(exponent) {
      Printed { text: "1/{operand(base, :power)}", binding: :factors }
    } else {
      Printed { text: "{operand(base, :atom)}^{operand(exponent, :atom)}", binding: :power }
    }
    :floor(inner) => atom("floor({text_of(inner)})")
    :ceil(inner) => atom("ceil({text_of(inner)})")
    :mod(a, b) => atom("mod({text_of(a)}, {text_of(b)})")
    :min(_, _) => atom("min({arguments(expr, :min).map(text_of).join(", ")})")
    :max(_, _) => atom("max({arguments(expr, :max).map(text_of).join(", ")})")
    :if_at_most(low, high, body) => atom("if({text_of(low)} <= {text_of(high)}, {text_of(body)})")
    :sum(counter, low, high, body) =>
      atom("sum({counter}, {text_of(low)}, {text_of(high)}, {text_of(body)})")
    :stepped_sum(counter, start, end, step, body) =>
      atom("sum({counter}, {text_of(start)}, {text_of(end)}, {text_of(step)}, {text_of(body)})")
    :if_else(test, a, b) if b.is_zero() => atom("if({test_text(test)}, {text_of(a)})")
    :if_else(test, a, b) => atom("if({test_text(test)}, {text_of(a)}, {text_of(b)})")
  }
}

fn test_text(test: Test, is_beside_and: Bool = false) -> Text {
  match test {
    :compare(a, comparison, b) => "{text_of(a)} {comparison.symbol} {text_of(b)}"
    :both(a, b) => "{test_text(a, true)} and {test_text(b, true)}"
    :either(a, b) if is_beside_and => "({test_text(a)} or {test_text(b)})"
    :either(a, b) => "{test_text(a)} or {test_text(b)}"
  }
}

fn printed_terms(terms: [Expr]) -> Printed {
  [first, ..] = terms else return atom("0")
  var text = operand(first, :factors)
  for term in terms[1..] {
    next = operand(term, :factors)
    text += if next.strip_prefix("-") is some(rest) { " - {rest}" } else { " + {next}" }
  }

  Printed { text, binding: :terms }
}

fn printed_factors(factors: [Expr]) -> Printed {
  [first, ..] = factors else return atom("1")
  var text = operand(first, :factors)
  for at, factor in factors[1..] {
    if factor is :power(divisor, exponent) and is_minus_one(exponent) {
      text += "/{operand(divisor, :power)}"
      continue
    }

    next = operand(factor, :factors)
    unsigned = if next.starts_with("-") { "({next})" } else { next }
    if at == 0 and is_minus_one(first) { text = "-{unsigned}" } else { text += "*{unsigned}" }
  }

  Printed { text, binding: :factors }
}

// The text of an operand, in parentheses unless it holds together as tightly as is needed.
fn operand(expr: Expr, needed: Binding) -> Text {
  Printed { text, binding } = printed(expr)
  if Int(binding) >= Int(needed) { text } else { "({text})" }
}

fn atom(take text: Text) -> Printed { Printed { text, binding: :atom } }

fn is_minus_one(expr: Expr) -> Bool { expr is :number(number) and number.to_int() == -1 }
