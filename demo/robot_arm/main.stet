// Steers a robot arm's hand to a target, using the Jacobian of the hand's position.

import autodiff { Mode, forward_jacobian }

// The upper arm and the forearm, in meters.
const lengths: [F64] = [0.4, 0.3]
const target = (0.2, 0.5)

// Returns the hand's x and y. Each joint's angle is measured from the segment before it.
fn hand<M: Mode>(edit m: M, angles: [M.Number]) -> List<M.Number> {
  var heading = m.constant(0.0), x = m.constant(0.0), y = m.constant(0.0)
  for joint, angle in angles {
    heading = m.add(heading, angle)
    x = m.add(x, m.scale(m.cos(heading), lengths[joint]))
    y = m.add(y, m.scale(m.sin(heading), lengths[joint]))
  }

  [x, y]
}

fn main() {
  var shoulder = 0.3, elbow = 1.2
  for _ in 0..5 {
    found = forward_jacobian(hand, [shoulder, elbow])
    (x, y) = (found.values[0], found.values[1])
    joints = "shoulder {shoulder.to_fixed(4)}, elbow {elbow.to_fixed(4)}"
    Console.print("{joints}: the hand is at ({x.to_fixed(4)}, {y.to_fixed(4)})")

    // Newton's method solves for the turns that would close the gap if the arm were linear. The
    // determinant is 0 when the elbow is straight or folded, which a real controller has to avoid.
    (x_slopes, y_slopes) = (found.rows[0], found.rows[1])
    (gap_x, gap_y) = (target.0 - x, target.1 - y)
    determinant = x_slopes[0] * y_slopes[1] - x_slopes[1] * y_slopes[0]
    shoulder += (gap_x * y_slopes[1] - gap_y * x_slopes[1]) / determinant
    elbow += (gap_y * x_slopes[0] - gap_x * y_slopes[0]) / determinant
  }
}
