// The built-in functions as data, so that a check can go through all of them.

import ../autodiff { Mode, Scalar }

pub type Operation =
  | add
  | sub
  | mul
  | div
  | neg
  | offset
  | scale
  | square
  | sqrt
  | cube
  | inverse_square
  | pow
  | exp
  | expm1
  | ln
  | log1p
  | sin
  | cos
  | tan
  | asin
  | acos
  | atan
  | atan2
  | hypot
  | sinh
  | cosh
  | tanh
  | abs
  | min
  | max

pub fn Operation.operands(self) -> Size {
  if self is :add | :sub | :mul | :div | :pow | :atan2 | :hypot | :min | :max { 2 } else { 1 }
}

// An operation with one operand ignores b.
pub fn apply<M: Mode>(edit m: M, operation: Operation, a: M.Number, b: M.Number) -> M.Number {
  claim identical(result.value(), plain_value(operation, a.value(), b.value()))

  match operation {
    :add => m.add(a, b)
    :sub => m.sub(a, b)
    :mul => m.mul(a, b)
    :div => m.div(a, b)
    :neg => m.neg(a)
    :offset => m.offset(a, 0.75)
    :scale => m.scale(a, -1.5)
    :square => m.square(a)
    :sqrt => m.sqrt(a)
    :cube => m.powi(a, 3)
    :inverse_square => m.powi(a, -2)
    :pow => m.pow(a, b)
    :exp => m.exp(a)
    :expm1 => m.expm1(a)
    :ln => m.ln(a)
    :log1p => m.log1p(a)
    :sin => m.sin(a)
    :cos => m.cos(a)
    :tan => m.tan(a)
    :asin => m.asin(a)
    :acos => m.acos(a)
    :atan => m.atan(a)
    :atan2 => m.atan2(a, b)
    :hypot => m.hypot(a, b)
    :sinh => m.sinh(a)
    :cosh => m.cosh(a)
    :tanh => m.tanh(a)
    :abs => m.abs(a)
    :min => m.min(a, b)
    :max => m.max(a, b)
  }
}

// What an operation should give, by F64's own arithmetic. This calls nothing of the package's.
pub fn plain_value(operation: Operation, a: F64, b: F64) -> F64 {
  match operation {
    :add => a + b
    :sub => a - b
    :mul => a * b
    :div => a / b
    :neg => -a
    :offset => a + 0.75
    :scale => a * -1.5
    :square => a * a
    :sqrt => a.sqrt()
    :cube => a.powi(3)
    :inverse_square => a.powi(-2)
    :pow => a.pow(b)
    :exp => a.exp()
    :expm1 => a.expm1()
    :ln => a.ln()
    :log1p => a.log1p()
    :sin => a.sin()
    :cos => a.cos()
    :tan => a.tan()
    :asin => a.asin()
    :acos => a.acos()
    :atan => a.atan()
    :atan2 => a.atan2(b)
    :hypot => a.hypot(b)
    :sinh => a.sinh()
    :cosh => a.cosh()
    :tanh => a.tanh()
    :abs => a.abs()
    :min => if a == b { a } else { min(a, b) }
    :max => if a == b { a } else { max(a, b) }
  }
}
