// A plain model of a tree of sums, written from the spec. It calls nothing of the package's.

import big { Integer }

pub type Tree =
  | number(Int)
  | name(Text)
  // One of + - * / ^, and its operands.
  | operation(Char, Tree, Tree)
  | floor(Tree)
  | if_at_most(Tree, Tree, Tree)
  | sum(Text, Tree, Tree, Tree)
  // One of ceil, mod, min and max, and its arguments.
  | call(Text, List<Tree>)
  | if_else(Check, Tree, Tree)
  | stepped_sum(Text, Tree, Tree, Tree, Tree)

// The text is a comparison's symbol, or else "and" or "or".
pub type Check = compare(Tree, Text, Tree) | joined(Check, Text, Check)

pub fn text_of(tree: Tree) -> Text {
  match tree {
    :number(n) => "({n})"
    :name(name) => name
    :operation(sign, a, b) => "({text_of(a)} {sign} {text_of(b)})"
    :floor(a) => "floor({text_of(a)})"
    :if_at_most(a, b, body) => "if({text_of(a)} <= {text_of(b)}, {text_of(body)})"
    :sum(name, a, b, body) => "sum({name}, {text_of(a)}, {text_of(b)}, {text_of(body)})"
    :call(name, arguments) => "{name}({arguments.map(text_of).join(", ")})"
    :if_else(check, a, :number(0)) => "if({check_text(check)}, {text_of(a)})"
    :if_else(check, a, b) => "if({check_text(check)}, {text_of(a)}, {text_of(b)})"
    :stepped_sum(name, a, b, step, body) =>
      "sum({name}, {text_of(a)}, {text_of(b)}, {text_of(step)}, {text_of(body)})"
  }
}

fn check_text(check: Check) -> Text {
  match check {
    :compare(a, symbol, b) => "{text_of(a)} {symbol} {text_of(b)}"
    :joined(a, word, b) => "({check_text(a)} {word} {check_text(b)})"
  }
}

// In lowest terms, with a positive bottom.
pub data Ratio { top: Integer, bottom: Integer }

fn ratio(top: Integer, bottom: Integer) -> Ratio? {
  common = Integer.from_sign_and_magnitude(bottom.negative, top.magnitude.gcd(bottom.magnitude))
  if bottom.is_zero() { return none }
  Ratio {
    top: (try top.div_rem_floor(common)).quotient,
    bottom: (try bottom.div_rem_floor(common)).quotient,
  }
}

fn whole(n: Int) -> Ratio {
  Ratio { top: Integer.from_int(n), bottom: Integer.from_int(1) }
}

fn rounded(value: Ratio, direction: Round) -> Int {
  value.top.div_rounded(value.bottom, direction)?.to_int() else panic("the samples stay small")
}

// Returns none if the tree has no value.
pub fn value_of(tree: Tree, scope: Map<Text, Int>) -> Ratio? {
  match tree {
    :number(n) => whole(n)
    :name(name) => whole(scope.get(name) else panic("the samples only use names in scope"))
    :operation(sign, a, b) => operate(sign, try value_of(a, scope), try value_of(b, scope))
    :floor(a) => whole(rounded(try value_of(a, scope), :floor))
    :if_at_most(a, b, body) => {
      gap = try operate('-', try value_of(b, scope), try value_of(a, scope))
      if gap.top.negative { whole(0) } else { value_of(body, scope) }
    }
    :sum(name, a, b, body) => {
      var total = whole(0), inner = copy scope
      for counter in rounded(try value_of(a, scope), :ceiling)..=rounded(
        try value_of(b, scope),
        :floor,
      ) {
        inner[name] = counter
        total = try operate('+', total, try value_of(body, inner))
      }

      total
    }
    :call(name, arguments) => {
      var values = List<Ratio>()
      for argument in arguments { values.push(try value_of(argument, scope)) }
      called(name, values)
    }
    :if_else(check, a, b) => if try holds(check, scope) {
      value_of(a, scope)
    } else {
      value_of(b, scope)
    }
    :stepped_sum(name, a, b, by, body) => {
      (start, end, size) = (try value_of(a, scope), try value_of(b, scope), try value_of(by, scope))
      step = rounded(size, :floor)
      if step == 0 or size != whole(step) { return none }
      var total = whole(0), inner = copy scope
      var counter = rounded(start, if step > 0 { :ceiling } else { :floor })
      while order(whole(counter), end) != step.sign() {
        inner[name] = counter
        total = try operate('+', total, try value_of(body, inner))
        counter += step
      }

      total
    }
  }
}

fn called(name: Str, values: [Ratio]) -> Ratio? {
  match name {
    "ceil" => whole(rounded(values[0], :ceiling))
    "mod" => {
      times = whole(rounded(try operate('/', values[0], values[1]), :floor))
      operate('-', values[0], try operate('*', values[1], times))
    }
    "min" => values.first_where(own => values.all(other => order(own, other) <= 0))
    else => values.first_where(own => values.all(other => order(own, other) >= 0))
  }
}

fn holds(check: Check, scope: Map<Text, Int>) -> Bool? {
  match check {
    :compare(a, symbol, b) => match order(try value_of(a, scope), try value_of(b, scope)) {
      -1 => symbol is "<" | "<=" | "!="
      0 => symbol is "<=" | "==" | ">="
      else => symbol is ">" | ">=" | "!="
    }
    :joined(a, word, b) => {
      first = try holds(a, scope)
      if first == (word == "or") { first } else { holds(b, scope) }
    }
  }
}

// The sign of a - b.
fn order(a: Ratio, b: Ratio) -> Int { a.top.mul(b.bottom).sub(b.top.mul(a.bottom)).sign() }

fn operate(sign: Char, a: Ratio, b: Ratio) -> Ratio? {
  match sign {
    '+' => ratio(a.top.mul(b.bottom).add(b.top.mul(a.bottom)), a.bottom.mul(b.bottom))
    '-' => ratio(a.top.mul(b.bottom).sub(b.top.mul(a.bottom)), a.bottom.mul(b.bottom))
    '*' => ratio(a.top.mul(b.top), a.bottom.mul(b.bottom))
    '/' => ratio(a.top.mul(b.bottom), a.bottom.mul(b.top))
    else => {
      times = rounded(b, :floor)
      if b != whole(times) { return none }
      (top, bottom) = (a.top.pow(times.abs()), a.bottom.pow(times.abs()))
      if times < 0 { ratio(bottom, top) } else { ratio(top, bottom) }
    }
  }
}

// Whether the model would add up at most `budget` terms. It uses up the budget as it counts them.
pub fn is_affordable(tree: Tree, scope: Map<Text, Int>, edit budget: Int) -> Bool {
  match tree {
    :operation(_, a, b) =>
      is_affordable(a, scope, edit budget) and is_affordable(b, scope, edit budget)
    :if_at_most(_, _, body) => is_affordable(body, scope, edit budget)
    :sum(name, a, b, body) => {
      (some(low), some(high)) = (value_of(a, scope), value_of(b, scope)) else return true
      var inner = copy scope
      for counter in rounded(low, :ceiling)..=rounded(high, :floor) {
        inner[name] = counter
        budget -= 1
        if budget < 0 or not is_affordable(body, inner, edit budget) { return false }
      }

      true
    }
    else => true
  }
}
