// Fits a cooling curve to a cup of tea's temperatures, by following the gradient of the fit's
// error.

import autodiff { Mode, Scalar, evaluate, gradient }

// Minutes since it was poured, and degrees Celsius.
const readings: [(F64, F64)] = [
  (0.0, 90.2),
  (2.0, 77.1),
  (5.0, 62.6),
  (10.0, 45.6),
  (15.0, 35.8),
  (20.0, 29.4),
  (30.0, 23.5),
]

// Newton's law of cooling. The parameters are the room's temperature, how much hotter the tea was
// at first, and the minutes that it takes to lose 63% of that.
fn temperature<M: Mode>(edit m: M, parameters: [M.Number], minutes: F64) -> M.Number {
  (room, excess, lifetime) = (parameters[0], parameters[1], parameters[2])
  m.add(room, m.mul(excess, m.exp(m.div(m.constant(-minutes), lifetime))))
}

// A primitive of our own. Huber's loss is a square near 0 and a straight line beyond 1, so that one
// bad reading can't pull the curve far.
fn huber<M: Mode>(edit m: M, miss: M.Number) -> M.Number {
  x = miss.value()
  (loss, slope) = if x.abs() <= 1.0 { (x * x / 2.0, x) } else { (x.abs() - 0.5, x.sign()) }
  m.primitive(loss, [(miss, slope)])
}

fn total_error<M: Mode>(edit m: M, parameters: [M.Number]) -> M.Number {
  m.sum(readings.map(((minutes, degrees)) => {
    huber(edit m, m.offset(temperature(edit m, parameters, minutes), -degrees))
  }))
}

fn main() {
  var parameters: List<F64> = [10.0, 50.0, 5.0]
  Console.print("The first guess has an error of {evaluate(total_error, parameters).to_fixed(3)}.")

  for _ in 0..5000 {
    for i, slope in gradient(total_error, parameters).slopes { parameters[i] -= 0.03 * slope }
  }

  Console.print("The fit has an error of {evaluate(total_error, parameters).to_fixed(3)}:")
  (room, excess, lifetime) = (parameters[0], parameters[1], parameters[2])
  Console.print("{room.to_fixed(1)} + {excess.to_fixed(1)} exp(-t / {lifetime.to_fixed(1)})")
}
