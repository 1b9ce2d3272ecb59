// A number that a tape did not record, and that looks like one of its own.

import autodiff { Mode, Tape, Variable, gradient }
import ./helpers { are_same, foreign_variable, panic_of }
import ../proofs/operations { Operation, apply }

// At 0, a sine and a square have the same value, and different slopes.

test "a tape refuses another's number that happens to have the same value as its own" {
  var tape = Tape()
  x = tape.input(0.0)
  var other = copy tape
  sine = other.sin(x)
  _ = tape.square(x)
  expect other.slopes(sine, [x]) == [1.0]
  expect panic_of(() => tape.slopes(sine, [x])) == foreign_variable
}

test "a gradient refuses such a number from another function at the same point" {
  expect foreign_variable == panic_of(() => {
    var kept = List<Variable>()
    _ = gradient(
      (edit m, xs) => {
        kept.push(m.sin(xs[0]))
        kept[0]
      },
      [0.0],
    )

    gradient((edit m, xs) => m.add(m.square(xs[0]), kept[0]), [0.0])
  })
}

test "a tape refuses a number that was made from the other of two equal operands" {
  var tape = Tape()
  x = tape.input(1.0)
  (first, second) = (tape.neg(x), tape.neg(x))
  var other = copy tape
  square = other.square(first)
  _ = tape.square(second)
  expect panic_of(() => tape.slopes(square, [first])) == foreign_variable
}

// There are few values, so that two tapes' numbers often tie.
type Small = Int where -1 <= it <= 1

data Step { operation: Operation, a: Size, b: Size }

type Steps = List<Step> where it.size <= 4

// Returns a tape, and all of its numbers. The first two are its inputs.
fn recorded(at: (Small, Small), steps: [Step]) -> (Tape, List<Variable>) {
  var tape = Tape()
  var numbers = tape.inputs([F64(at.0), F64(at.1)])
  for step in steps {
    (a, b) = (numbers[step.a % numbers.size], numbers[step.b % numbers.size])
    numbers.push(apply(edit tape, step.operation, a, b))
  }

  (tape, numbers)
}

test "a tape refuses another's number, or gives it the slopes that its own tape does" (
  at: (Small, Small),
  before: Steps,
  step: Step,
  after: Steps,
) {
  (source, numbers) = recorded(at, before + [step] + after)

  // The other tape differs in just one step, whose effects may only show later.
  swapped = Step { ..step, a: step.b, b: step.a }
  for other_step in Operation.all.map(operation => Step { ..step, operation }) + [swapped] {
    (tape, _) = recorded(at, before + [other_step] + after)
    accepted = numbers.filter(number => panic_of(() => tape.slopes(number, [])) != foreign_variable)
    expect accepted.size >= 2 + before.size
    for number in accepted {
      expect are_same(tape.slopes(number, accepted), source.slopes(number, accepted))
    }
  }
}

test "a copy of a tape accepts all that was recorded before it was made" (
  at: (Small, Small),
  steps: Steps,
) {
  (tape, numbers) = recorded(at, steps)
  var other = copy tape
  for number in numbers {
    same = other.offset(number, 0.0)
    expect other.slopes(same, [same]) == [1.0]
    expect are_same(other.slopes(number, numbers), tape.slopes(number, numbers))
  }
}

fn inner_slope(at: [F64], captured: Variable) -> F64 {
  gradient((edit m, xs) => m.add(m.square(xs[0]), captured), at).slopes[0]
}

// The two squares have the same value, partial and position, and only their inputs differ.
test "an inner gradient refuses an outer look-alike, whichever input it was made from" {
  at = List.filled(256, F64(each(0..8)))
  for input in 0..at.size {
    expect foreign_variable == panic_of(() => {
      gradient((edit m, xs) => m.scale(xs[0], inner_slope(at, m.square(xs[input]))), at)
    })
  }
}
