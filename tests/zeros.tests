// A constant 0 cancels a finite number that it multiplies, is divided by or is raised to.

import autodiff { Dual, Forward, Mode, Scalar, Tape, derivative, gradient, hessian }
import ./helpers { Function, expect_hessian, expect_slopes, is_right }
import ../proofs/operations { Operation, apply, plain_value }

const nan = F64.nan()

// The squared error of the curve exp(-(t / a)^b), for readings (t, y).
data Weibull { readings: [(F64, F64); 3] = [(0.0, 0.9), (1.0, 0.5), (4.0, 0.25)] }

Weibull is Function {
  fn of<M: Mode>(self, edit m: M, xs: [M.Number]) -> M.Number {
    m.sum(@readings.map(((t, y)) => {
      curve = m.exp(m.neg(m.pow(m.div(m.constant(t), xs[0]), xs[1])))
      m.square(m.offset(curve, -y))
    }))
  }
}

test "a reading at time 0 adds nothing to a fit's slopes" {
  slopes = [-0.002391606733444591, -6.934068714530567e-5]
  expect_slopes(Weibull {}, [2.0, 0.5], 0.01009542238382355, slopes)
}

test "a reading at time 0 adds nothing to a fit's Hessian" {
  (b, by_aa, by_ab, by_bb) = each(
    (0.5, 0.031132977627098705, -0.003038228856585765, 0.230134489625476),
    (1.0, 0.05838591618072655, 0.02455360317218549, 0.11342777302383548),
  )

  fit = Weibull {}
  expect_hessian(fit, [2.0, b], [by_aa, by_ab, by_ab, by_bb])
  steeper = hessian((edit m, xs) => fit.of(edit m, xs), [2.0, 1.5])
  expect is_right(steeper.rows[0][0], -0.015081964568241662)
}

// What the 0 is in the step.
type Role = first_factor | second_factor | plain_factor | dividend | base

fn combined<M: Mode>(edit m: M, role: Role, zero: M.Number, x: M.Number) -> M.Number {
  match role {
    :first_factor => m.mul(zero, x)
    :second_factor => m.mul(x, zero)
    :plain_factor => m.scale(x, zero.value())
    :dividend => m.div(zero, x)
    :base => m.pow(zero, x)
  }
}

type Example =
  | root_plus_y(Role)
  | times_root_plus_y
  | root_of_product
  | root_of_square
  | alone(Role)
  | times_logarithm

Example is Function {
  fn of<M: Mode>(self, edit m: M, xs: [M.Number]) -> M.Number {
    (zero, x) = (m.constant(0.0), xs[0])
    match self {
      :root_plus_y(role) => m.add(m.sqrt(combined(edit m, role, zero, x)), xs[1])
      :times_root_plus_y => m.add(m.mul(zero, m.sqrt(x)), xs[1])
      :root_of_product => m.sqrt(m.mul(x, xs[1]))
      :root_of_square => m.sqrt(m.mul(x, x))
      :alone(role) => combined(edit m, role, zero, x)
      :times_logarithm => m.mul(zero, m.ln(x))
    }
  }
}

test "a root before or after a constant 0 spoils nothing" {
  (f, x) = each((Example.root_plus_y(each(Role.all)), 2.0), (:times_root_plus_y, 0.0))
  expect_slopes(f, [x, 3.0], 3.0, [0.0, 1.0])
  expect_hessian(f, [x, 3.0], [0.0; 4])
}

test "an input isn't a constant 0, even while a Jacobian holds it still" {
  expect_slopes(Example.root_of_product, [0.0, 2.0], 0.0, [nan, nan])
  expect_slopes(Example.root_of_square, [0.0], 0.0, [nan])
}

test "a constant 0 cancels nothing if the result isn't 0" {
  (f, x, value) = each(
    (Example.alone(:dividend), 0.0, nan),
    (:alone(:base), 0.0, 1.0),
    (Example.times_logarithm, 0.0, nan),
    (Example.times_logarithm, -1.0, nan),
  )

  expect_slopes(f, [x], value, [nan])
}

// The root of a 0 that's combined with an operation's result, plus z.
data Cancelled { role: Role, zero: F64, operation: Operation }

Cancelled is Function {
  fn of<M: Mode>(self, edit m: M, xs: [M.Number]) -> M.Number {
    number = apply(edit m, @operation, xs[0], xs[1])
    m.add(m.sqrt(combined(edit m, @role, m.constant(@zero), number)), xs[2])
  }
}

test "no finite number that a constant 0 cancels can spoil a derivative" (a: F64, b: F64) {
  for operation in Operation.all {
    number = plain_value(operation, a, b)
    for role in Role.all {
      is_cancelled = number.is_finite() and match role {
        :dividend => number != 0.0
        :base => number > 0.0
        else => true
      }

      for zero in [0.0, -0.0] {
        (f, at) = (Cancelled { role, zero, operation }, [a, b, 3.0])
        if is_cancelled {
          expect_slopes(f, at, 3.0, [0.0, 0.0, 1.0])
          expect_hessian(f, at, [0.0; 9])
        } else {
          expect hessian((edit m, xs) => f.of(edit m, xs), at).slopes[..2].any(x => x.is_nan())
        }
      }
    }
  }
}

// The root of a 0 that comes from the first input, combined with the second.
data FromInput { role: Role }

FromInput is Function {
  fn of<M: Mode>(self, edit m: M, xs: [M.Number]) -> M.Number {
    m.sqrt(combined(edit m, @role, m.offset(xs[0], -1.0), xs[1]))
  }
}

test "nor is a 0 that depends on an input a constant" {
  role = each(Role.first_factor, :second_factor, :dividend, :base)
  expect_slopes(FromInput { role }, [1.0, 2.0], 0.0, [nan, nan])
}

test "a cancelled step keeps the sign of its 0, and isn't recorded" {
  var tape = Tape()
  x = tape.input(3.0)
  zero = combined(edit tape, each(Role.all), tape.constant(-0.0), x)
  expect zero.value().bits() == F64(-0.0).bits() and tape.size() == 1
}

test "a Dual whose rate is 0 is a constant 0 too" {
  var forward = Forward {}
  root = Example.root_of_product.of(edit forward, [Dual(0.0, rate: 0.0), Dual(2.0, rate: 1.0)])
  expect root.slope() == 0.0
}

test "another run's number is unused work too, where a constant 0 cancels it" {
  var other = Tape()
  (role, variable, dual) = (each(Role.all), other.input(2.0), Dual(2.0, rate: 1.0))
  forward = derivative((edit m, x) => m.add(x, combined(edit m, role, m.constant(0.0), dual)), 3.0)
  backward =
    gradient((edit m, xs) => m.add(xs[0], combined(edit m, role, m.constant(0.0), variable)), [3.0])
  expect forward.slope == 1.0 and backward.slopes == [1.0]
}
