// Closes a sum with a step as it would be rewritten by hand. The counter counts the steps instead,
// so sum(i, a, b, 4, i) becomes sum(i, 0, (b - a)/4, a + 4*i).

part of closer

// The parts of a sum that can't be closed until its start and its step are known.
data Loop { counter: Text, end: Expr, body: Expr }

// allow(may-not-terminate): each rewriting has one sum with a step fewer.
fn Closer.close_stepped(edit self, start: Expr, step: Expr, rest: Loop) -> Piecewise {
  claim every point: Point {
    if has_value(start, point) and has_value(step, point) {
      rest.gives(result, meaning(start, point), meaning(step, point), point)
    }
  }

  size = @close(step)
  proof unit_steps(rest, start)
  match size.to_constant()?.to_int() {
    some(1) => @close(:sum(rest.counter, start, rest.end, rest.body))
    some(-1) => @close(:sum(rest.counter, rest.end, start, rest.body))
    else => @by_cases(@close(start), size, :step(rest))
  }
}

fn Closer.count_steps(edit self, start: Terms, step: Terms, rest: Loop) -> Piecewise {
  claim every point: Point {
    if start.is_defined(point) and step.is_defined(point) {
      rest.gives(result, start.at(point), step.at(point), point)
    }
  }

  (some(size), some(down), some(up)) = (step.to_constant(), floor_of(start), floor_of(start.neg()))
    else return @leave_stepped(start, step, rest, bound_obstacle(start, step))

  // With such a step the sum has no value, and nor has this.
  if size.is_zero() or not size.sub(Fraction.from_integer(size.floor())).is_zero() {
    return Piecewise.everywhere(Terms.of_atom(:other(Expr.from_int(0).reciprocal())))
  }

  first = if size.is_negative() { down.to_index() } else { up.to_index().neg() }
  rewritten = rest.in_unit_steps(first, size.floor())
  closed = @close(rewritten)
  why = @obstacle_if_renamed(rest, rewritten, closed) else return closed
  @leave_stepped(start, step, rest, why)
}

fn Loop.in_unit_steps(self, first: Index, step: Integer) -> Expr {
  proved require step.value() != 0
  claim every point: Point { @is_written_as(result, first.at(point), step.value(), point) }

  counter = if first.mentions(@counter) { other_name(@counter, @body, first) } else { @counter }
  value = Index.variable(counter).times(step).add(first)
  body = replaced(@body, @counter, value)
  proof counts_steps(self, first, step.value(), counter, value, body)
  Expr.summed(counter, Expr.from_int(0), @last_step(first, step), body)
}

// How many steps fit between the first number and the end.
fn Loop.last_step(self, first: Index, step: Integer) -> Expr {
  proved require step.value() != 0
  claim every point: Point {
    if has_value(@end, point) { has_value(result, point) }
  }

  claim every point: Point {
    meaning(result, point).floor() == @walk(first.at(point), step.value(), point).count() - 1
  } by {
    ratio.steps_that_fit(meaning(@end, point), -first.at(point), step.value())
  }

  terms: List<Expr> = [@end, first.neg().to_expr()]
  prove every point: Point {
    total_of(terms, point) == meaning(@end, point).plus(exactly(-first.at(point)))
  } by {
    unfold total_of(terms, point) 3
  }

  Expr.total(terms).times(Expr.from_integer(step).reciprocal())
}

// A sum that's left in place has to keep its counter's name. If one didn't, this returns the
// rewritten sum's obstacle.
fn Closer.obstacle_if_renamed(
  self,
  original: Loop,
  rewritten: Expr,
  closed: Piecewise,
) -> Obstacle? {
  var names = Set.of([copy original.counter])
  each_sum(original.body, (counter, _) => names.add(counter))
  if not has_other_counter(rewritten, names) { return none }
  left = closed.to_expr()
  if not has_other_counter(left, names) { return none }

  var why = Obstacle.open_inner_sum
  each_sum(left, (counter, sum) => {
    if rewritten.counter() == counter and @obstacles.get(sum) is some(own) { why = own }
  })

  why
}

fn has_other_counter(expr: Expr, names: Set<Text>) -> Bool {
  has_part(expr, part => part.counter() is some(counter) and not names.has(counter))
}

fn Closer.leave_stepped(
  edit self,
  start: Terms,
  step: Terms,
  rest: Loop,
  why: Obstacle,
) -> Piecewise {
  claim every point: Point {
    if start.is_defined(point) and step.is_defined(point) {
      rest.gives(result, start.at(point), step.at(point), point)
    }
  }

  body = @close_body(rest.counter, rest.body)
  term = body.to_expr()
  proof keeps_terms(rest, body, term)
  if body.pieces.is_empty() { return body }
  end = @close(rest.end).to_expr()
  sum = Expr.stepped_sum(rest.counter, start.to_expr(), end, step.to_expr(), term)
  Piecewise.everywhere(listed(sum, body, why, edit @obstacles))
}
