import system { FakeStdout }

fn printed(text: Str, settings: [Text]) -> Text {
  var stdout = FakeStdout.new()
  with Console = edit stdout { report(text, settings) }
  stdout.out.utf8_lossy()
}

test "the demo prints the formula and its value" {
  expect printed(elimination, ["n=10"])
    == "1/3*n^3 - 1/3*n  if n >= 2\n0  if n <= 1\nAt n=10, that's 330\n"
}

test "the demo names a sum that's left in place" {
  expect printed("sum(i, 1, n*n, i)", [])
    .ends_with("is left in place, because a bound isn't linear\n")
}

test "a value has to be a whole number" {
  expect printed("n", [each("n", "n=", "n=1.5")]) fails BadArgument { .. }
}
