// A closure can capture a number from a call that it's inside, and that number may have the same
// value and position as one of the inner call's own. So each call marks its numbers.
//
// The marks come from `max_depth`, which counts a function's active calls. A random mark would need
// a port, which each user would have to grant, and which constants and parallel loops can't use.

part of autodiff

// Tells a call's numbers from those of each call that it's inside. Calls in a row share a mark.
type Mark = u8

// The mark of a Tape or a Dual that a user makes.
const unmarked: Mark = 0

// Calls f once, with a mark that no enclosing call has.
fn with_new_mark<R: Owned, E>(f: fn(Mark) -> R fails E) -> R fails E {
  as_outermost(() => f(1)) catch TooDeep {
    mark = inner_mark()
    as_inner(() => f(mark)) catch TooDeep { panic("derivatives are nested more than 100 deep") }
  }
}

// The outermost call is counted apart, so that it doesn't pay for `inner_mark`.
fn as_outermost<R: Owned, E>(f: fn() -> R fails E) -> R fails E | TooDeep {
  max_depth 1

  f()
}

fn as_inner<R: Owned, E>(f: fn() -> R fails E) -> R fails E | TooDeep {
  max_depth 100  // Each inner call takes time in proportion to this, in `inner_mark`.

  f()
}

// One more than the number of further calls that `as_inner` has room for.
fn inner_mark() -> Mark {
  deeper = as_inner(inner_mark) catch TooDeep { return 1 }
  deeper.checked_add(1) else panic("as_inner's limit fits in a Mark")
}
