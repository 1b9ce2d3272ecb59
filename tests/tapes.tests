// A number that's given to a tape that didn't record it, where a mark can't tell the tapes apart.

import autodiff { Mode, Tape, Variable, gradient }
import ./helpers { foreign_variable, panic_of }

// At 0, a sine and a square have the same value, and different slopes.

test "a tape refuses another's number that happens to have the same value as its own" {
  var tape = Tape()
  x = tape.input(0.0)
  var other = copy tape
  sine = other.sin(x)
  _ = tape.square(x)
  expect other.slopes(sine, [x]) == [1.0]
  expect panic_of(() => tape.slopes(sine, [x])) == foreign_variable
}

test "a gradient refuses such a number from another function at the same point" {
  expect foreign_variable == panic_of(() => {
    var kept = List<Variable>()
    _ = gradient(
      (edit m, xs) => {
        kept.push(m.sin(xs[0]))
        kept[0]
      },
      [0.0],
    )

    gradient((edit m, xs) => m.add(m.square(xs[0]), kept[0]), [0.0])
  })
}
