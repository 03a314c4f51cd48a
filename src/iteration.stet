// The one loop that every iteration runs in, so that none can return a guess that didn't settle.

// The most steps that an iteration may take.
pub type Limit = Int where it >= 1

// On the Earth, an iteration takes fewer than 10 steps, unless it's for nearly opposite points.
// Flatter globes take more.
pub const default_limit = 1000

// An iteration has settled once a step changes its value by no more than this fraction. That's a
// few hundred times the rounding of a step, so rounding alone can't keep one from settling.
const tolerance = 1e-13

// What an iteration is looking for.
pub type Goal = latitude | geodesic

pub data NotSettled { goal: Goal, limit: Limit }

pub NotSettled is Shown {
  fn text(self) -> Text {
    "the {@goal} didn't settle within {@limit.with_noun("step", "steps")}"
  }
}

// Applies `step` until it leaves a value as it was, to within the tolerance, and returns that
// value.
pub fn settle(goal: Goal, limit: Limit, start: F64, step: pure fn(F64) -> F64) -> F64
    fails NotSettled {
  claim if succeeds { (step(result) - result).abs() <= 1e-13 * result.abs() }
  claim if fails NotSettled(report) { report.goal == goal and report.limit == limit }

  var value = start
  for _ in 0..limit {
    next = step(value)
    if (next - value).abs() <= tolerance * value.abs() { return value }
    value = next
  }

  fail NotSettled { goal, limit }
}
