// A closure can bring in a number from another run of a function: it can capture one from a call
// that it's inside, or keep one from an earlier run. That number's slopes are with respect to other
// inputs, so each run marks its numbers.
//
// A mark is made from the call's level of nesting, which `max_depth` counts, and its point. So two
// calls in a row at the same point share their marks. A fresh mark for each would need a port,
// which each user would have to grant, and which constants and parallel loops can't use.

part of autodiff

// The low byte is the level, so nested calls never share a mark. The rest is a hash of the point,
// plus the column in a forward Jacobian.
type Mark = u64

// The mark of a Tape or a Dual that a user makes. No call has the level 0.
const unmarked: Mark = 0

// Calls f once, with the mark for a call at this point.
fn with_mark_at<R: Owned, E>(at: [F64], f: fn(Mark) -> R fails E) -> R fails E {
  point = hash_of_point(at) <<% 8
  as_outermost(() => f(point | 1)) catch TooDeep {
    mark = point | u64(inner_level())
    as_inner(() => f(mark)) catch TooDeep { panic("derivatives are nested more than 100 deep") }
  }
}

fn mark_of_column(call: Mark, column: Size) -> Mark { call +% (u64(column) <<% 8) }

// A gradient's numbers have no second partials, so even at the same point, its mark is another.
fn mark_for_curvature(call: Mark) -> Mark { call ^ (1 << 63) }

// It's a sum, so that no coordinate has to wait for the one before it.
fn hash_of_point(at: [F64]) -> u64 {
  var hash: u64 = 0, salt: u64 = 0
  for x in at {
    salt +%= splitmix.increment
    hash +%= splitmix.mix(x.bits() +% salt)
  }

  hash
}

// The outermost call is counted apart, so that it doesn't pay for `inner_level`.
fn as_outermost<R: Owned, E>(f: fn() -> R fails E) -> R fails E | TooDeep {
  max_depth 1

  f()
}

fn as_inner<R: Owned, E>(f: fn() -> R fails E) -> R fails E | TooDeep {
  max_depth 100  // Each inner call takes time in proportion to this, in `inner_level`.

  f()
}

// One more than the number of further calls that `as_inner` has room for.
fn inner_level() -> u8 {
  deeper = as_inner(inner_level) catch TooDeep { return 1 }
  deeper.checked_add(1) else panic("as_inner's limit fits in a byte")
}
