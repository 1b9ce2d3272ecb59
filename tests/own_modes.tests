// A user's own modes: those that wrap another, and those that have their own numbers.

import autodiff { Curvature, Mode, Scalar }
import ./helpers { Function, expect_hessian, expect_slopes }

const nan = F64.nan()

// It has only what a Mode needs, so it hands on no curvature.
data BasicWrapper<M: Mode> { inner: M }

BasicWrapper<M: Mode> is Mode {
  Number = M.Number

  fn constant(self, value: F64) -> M.Number { @inner.constant(value) }

  fn primitive(edit self, value: F64, partials: [(M.Number, F64)]) -> M.Number {
    @inner.primitive(value, partials)
  }
}

data CurvedWrapper<M: Mode> { inner: M }

CurvedWrapper<M: Mode> is Mode {
  Number = M.Number

  fn constant(self, value: F64) -> M.Number { @inner.constant(value) }

  fn primitive(edit self, value: F64, partials: [(M.Number, F64)]) -> M.Number {
    @inner.primitive(value, partials)
  }

  fn primitive_with_curvature(
    edit self,
    value: F64,
    partials: [(M.Number, F64)],
    curvature: Curvature,
  ) -> M.Number {
    @inner.primitive_with_curvature(value, partials, curvature)
  }
}

type Example = square | maximum | log_sum_exp | cancelled_plus_root_of_square

Example is Function {
  fn of<M: Mode>(self, edit m: M, xs: [M.Number]) -> M.Number {
    match self {
      :square => m.square(xs[0])
      :maximum => m.max(xs[0], xs[1])
      :log_sum_exp => m.log_sum_exp(xs)
      :cancelled_plus_root_of_square =>
        m.add(m.sqrt(m.mul(m.constant(0.0), xs[0])), m.sqrt(m.square(xs[0])))
    }
  }
}

// An example that's run through one of the wrappers.
type Wrapped = basic(Example) | curved(Example)

Wrapped is Function {
  fn of<M: Mode + Copy>(self, edit m: M, xs: [M.Number]) -> M.Number {
    match self {
      :basic(f) => {
        var wrapper = BasicWrapper { inner: m }
        output = f.of(edit wrapper, xs)
        m = wrapper.inner
        output
      }
      :curved(f) => {
        var wrapper = CurvedWrapper { inner: m }
        output = f.of(edit wrapper, xs)
        m = wrapper.inner
        output
      }
    }
  }
}

fn expect_wrapped_hessians(f: Example, at: [F64], with_curvature: [F64], without: [F64]) {
  expect_hessian(Wrapped.curved(f), at, with_curvature)
  expect_hessian(Wrapped.basic(f), at, without)
}

test "a mode that wraps another gives second derivatives only if it hands on the curvature" {
  expect_wrapped_hessians(:square, [3.0], [2.0], [nan])
  expect_wrapped_hessians(:maximum, [2.0, 1.0], [0.0; 4], [nan, 0.0, 0.0, 0.0])
  expect_wrapped_hessians(:log_sum_exp, [0.0, 0.0], [0.25, -0.25, -0.25, 0.25], [nan; 4])
}

test "it gives the same slopes either way" {
  (f, at, value, slopes) = each(
    (Example.maximum, [2.0, 1.0], 2.0, [1.0, 0.0]),
    (Example.log_sum_exp, [0.0, 0.0], F64(2).ln(), [0.5, 0.5]),
  )

  expect_slopes(each(Wrapped.basic(f), :curved(f)), at, value, slopes)
}

test "a mode that wraps another cancels with a constant 0, and has no slope through an overflow" {
  f = Wrapped.basic(:cancelled_plus_root_of_square)
  expect_slopes(f, [2.0], 2.0, [1.0])
  expect_slopes(f, [1e160], F64.infinity(), [nan])
}

// Its numbers don't tell the built-in functions which are constants.
data Counter { steps: Int = 0 }
data Counted { primal: F64 }

Counted is Scalar {
  fn value(self) -> F64 { @primal }
}

Counter is Mode {
  Number = Counted

  fn constant(self, value: F64) -> Counted { Counted { primal: value } }

  fn primitive(edit self, value: F64, _partials: [(Counted, F64)]) -> Counted {
    @steps += 1
    Counted { primal: value }
  }
}

test "in a mode that doesn't know its constants, only a plain 0 cancels a number" {
  var m = Counter {}
  (zero, two) = (m.constant(0.0), m.constant(2.0))
  _ = m.scale(two, 0.0)
  expect m.steps == 0
  _ = [m.mul(zero, two), m.mul(two, zero), m.div(zero, two), m.pow(zero, two)]
  expect m.steps == 4
}
