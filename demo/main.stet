// A program that uses the package. It closes the sum that it's given, and works out the formula if
// the parameters have values too:
//
//     demo 'sum(i, 1, n, sum(j, i, m, 1))' n=1000 m=400
//
// With no arguments, it counts the multiplications in a Gaussian elimination.

import big { Integer }
import sums

const elimination = "sum(k, 1, n, sum(i, k + 1, n, sum(j, k, n, 1)))"

data BadArgument { argument: Text }

BadArgument is Shown {
  fn text(self) -> Text { "expected a value such as n=10, but got {@argument}" }
}

fn main() {
  arguments = Env.args().map(argument => "{argument}")
  if arguments.is_empty() {
    report(elimination, ["n=1000000"])
  } else {
    report(arguments[0], arguments[1..])
  }
}

fn report(text: Str, settings: [Text]) {
  values = read_values(settings)
  formula = sums.close(sums.parse(text))
  Console.print("{formula}")
  for open in formula.open_sums { Console.print("{open}") }
  if not settings.is_empty() {
    Console.print("At {settings.join(", ")}, that's {formula.evaluate(values)}")
  }
}

fn read_values(settings: [Text]) -> sums.Values {
  var values = sums.Values()
  for setting in settings {
    (name, digits) = setting.cut('=')
    values[name] = Integer.parse_decimal(digits else "") else fail BadArgument { argument: setting }
  }

  values
}
