// The two loops that every iteration runs in, so that none can return a guess that didn't settle.

// The most steps that an iteration may take.
pub type Limit = Int where it >= 1

// On the Earth, an iteration takes fewer than 10 steps, unless it's for nearly opposite points.
// Flatter globes take more.
pub const default_limit = 1000

// An iteration has settled once a step changes its value by no more than this fraction. That's a
// few hundred times the rounding of a step, so rounding alone can't keep one from settling.
const settling_tolerance = 1e-13

// What an iteration is looking for.
pub type Goal = latitude | geodesic | waypoint

pub data NotSettled { goal: Goal, limit: Limit }

pub NotSettled is Shown {
  fn text(self) -> Text {
    "the {@goal} didn't settle within {@limit.with_noun("step", "steps")}"
  }
}

// The value is finite, and the step to `next` moves it by at most 1 part in 10^13.
spec fn has_settled(value: F64, next: F64) -> Bool {
  value.is_finite() and (next - value).abs() <= 1e-13 * value.abs()
}

// Applies `step` until it leaves a value as it was, to within `settling_tolerance`, and returns
// that value.
pub fn settle(goal: Goal, limit: Limit, start: F64, step: pure fn(F64) -> F64) -> F64
    fails NotSettled {
  claim if succeeds { has_settled(result, step(result)) }
  claim if succeeds {
    last take_step(value, _) returned _ and identical(value, result)
  }

  claim if fails NotSettled(report) { report.goal == goal and report.limit == limit }

  // It never goes past the limit, and only gives up once every step that's allowed has moved the
  // value.
  claim take_step.calls.size <= limit
  claim if fails { take_step.calls.size == limit }
  claim if fails {
    every take_step(value, _) returned next { not has_settled(value, next) }
  }

  var value = start
  for _ in 0..limit {
    next = take_step(value, step)
    if value.is_finite() and (next - value).abs() <= settling_tolerance * value.abs() {
      return value
    }

    value = next
  }

  fail NotSettled { goal, limit }
}

// A search aims for a miss this small, so that a way that leads to a pole ends within
// `geocentric.length_tolerance` of the axis. If rounding puts that out of reach, it accepts a miss
// of up to `settling_tolerance`.
const close_miss = 1e-15

// Finds where `miss` passes through zero, between two bounds. `low` is above 0, unless it's the
// answer. `miss` is a relative error, which is negative below the answer and positive above it. The
// bounds close in on it, so unlike `settle`, this can't swing or wander off.
pub fn search(goal: Goal, limit: Limit, low: F64, high: F64, miss: pure fn(F64) -> F64) -> F64
    fails NotSettled {
  claim if succeeds { miss(result).abs() <= 1e-13 }
  claim if fails NotSettled(report) { report.goal == goal and report.limit == limit }

  // It never goes past the limit, and only gives up once every step that's allowed has missed.
  claim take_step.calls.size <= limit
  claim if fails { take_step.calls.size == limit }
  claim if fails {
    every take_step(_, _) returned missed { not (missed.abs() <= 1e-15) }
  }

  var below = low, above = high
  var value = low, previous = low, previous_miss = 0.0, was_secant = false
  for step in 0..limit {
    missed = take_step(value, miss)
    if missed < 0.0 { below = value } else { above = value }
    is_cornered = above - below <= 4.0 * F64.epsilon() * above
    if missed.abs() <= close_miss or (is_cornered and missed.abs() <= settling_tolerance) {
      return value
    }

    // The secant method is quick once the bounds are close. Until then, or if it stalls, their
    // geometric mean is sure to make progress, even across hundreds of powers of ten.
    secant = value - (value - previous) * (missed / (missed - previous_miss))
    has_stalled = was_secant and missed.abs() > previous_miss.abs() / 2.0
    was_secant = step > 0 and below < secant < above <= 2.0 * below and not has_stalled

    previous = value
    previous_miss = missed
    value = if step == 0 { high } else if was_secant { secant } else { below.sqrt() * above.sqrt() }
  }

  fail NotSettled { goal, limit }
}

// How far `found` is above `wanted`, as a fraction of it. The smallest floats have too few digits
// to match that closely, so below 1e-300 it's a fraction of that.
pub fn relative_miss(found: F64, wanted: F64) -> F64 { (found - wanted) / max(wanted, 1e-300) }

// A claim can't count the calls of a parameter, so they all go through here.
fn take_step(value: F64, step: pure fn(F64) -> F64) -> F64 { step(value) }
