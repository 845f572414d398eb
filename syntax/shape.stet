// What can be told about an expression from how it's written. It only guides how that's closed.

import ./expr { Expr }

// Each of these includes the ones before it.
pub type Shape = number | index | chosen_index | no_sum | anything

pub fn is_index(expr: Expr) -> Bool { shape_of(expr) is :number | :index }

pub fn shape_of(expr: Expr) -> Shape {
  var parts = List<Shape>()
  expr.each_child(child => parts.push(shape_of(child)))
  varying = parts.count(part => part != :number)
  own: Shape = match expr {
    :number(_) | :add(_) | :floor(_) | :ceil(_) | :min(_, _) | :max(_, _) => :number
    :variable(_) => :index
    :if_at_most(_, _, _) | :if_else(_, _, _) => :chosen_index
    :multiply(_) => if varying <= 1 { :number } else { :no_sum }
    :power(_, _) => if varying == 0 { :number } else { :no_sum }
    :mod(_, _) => if parts.last() == Shape.number { :number } else { :no_sum }
    :sum(_, _, _, _) | :stepped_sum(_, _, _, _, _) => :anything
  }

  parts.push(own)
  parts.max_by(part => Int(part)) else panic("it has its own shape")
}
