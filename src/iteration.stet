// The one loop that every iteration runs in, so that none can return a guess that didn't settle.

// The most steps that an iteration may take.
pub type Limit = Int where it >= 1

// On the Earth, an iteration takes fewer than 10 steps, unless it's for nearly opposite points.
// Flatter globes take more.
pub const default_limit = 1000

// An iteration has settled once a step changes its value by no more than this fraction. That's a
// few hundred times the rounding of a step, so rounding alone can't keep one from settling.
const tolerance = 1e-13

// What an iteration is looking for.
pub type Goal = latitude | geodesic

pub data NotSettled { goal: Goal, limit: Limit }

pub NotSettled is Shown {
  fn text(self) -> Text {
    "the {@goal} didn't settle within {@limit.with_noun("step", "steps")}"
  }
}

// The value is finite, and the step to `next` moves it by at most 1 part in 10^13.
spec fn has_settled(value: F64, next: F64) -> Bool {
  value.is_finite() and (next - value).abs() <= 1e-13 * value.abs()
}

// Applies `step` until it leaves a value as it was, to within the tolerance, and returns that
// value.
pub fn settle(goal: Goal, limit: Limit, start: F64, step: pure fn(F64) -> F64) -> F64
    fails NotSettled {
  claim if succeeds { has_settled(result, step(result)) }
  claim if succeeds {
    last take_step(value, _) returned _ and identical(value, result)
  }

  claim if fails NotSettled(report) { report.goal == goal and report.limit == limit }

  // It never goes past the limit, and only gives up once every step that's allowed has moved the
  // value.
  claim take_step.calls.size <= limit
  claim if fails { take_step.calls.size == limit }
  claim if fails {
    every take_step(value, _) returned next { not has_settled(value, next) }
  }

  var value = start
  for _ in 0..limit {
    next = take_step(value, step)
    if value.is_finite() and (next - value).abs() <= tolerance * value.abs() { return value }
    value = next
  }

  fail NotSettled { goal, limit }
}

// A claim can't count the calls of a parameter, so they all go through here.
fn take_step(value: F64, step: pure fn(F64) -> F64) -> F64 { step(value) }
