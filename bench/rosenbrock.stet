import autodiff { Mode }

// Rosenbrock's valley is all cheap arithmetic, which is the worst case for a tape.
pub fn rosenbrock<M: Mode>(edit m: M, xs: [M.Number]) -> M.Number {
  var total = m.constant(0.0)
  for i in 1..xs.size {
    across = m.sub(xs[i], m.square(xs[i - 1]))
    along = m.offset(xs[i - 1], -1.0)
    total = m.add(total, m.add(m.scale(m.square(across), 100.0), m.square(along)))
  }

  total
}
