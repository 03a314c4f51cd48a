fn toward_three(value: F64) -> F64 { min(value + 1.0, 3.0) }

test "the limit counts the step that shows the value has settled" {
  expect settle(:latitude, 4, 0.0, toward_three) == 3.0
  expect settle(:latitude, 3, 0.0, toward_three) fails NotSettled { goal: :latitude, limit: 3 }
}

test "a value that swings, or isn't finite, never settles" {
  expect settle(:latitude, 50, 1.0, value => -value) fails NotSettled { .. }
  stray = each(F64.nan(), F64.infinity())
  expect settle(:latitude, 50, 1.0, _ => stray) fails NotSettled { .. }
}

test "a step back from infinity isn't within the tolerance" {
  expect settle(:latitude, 50, F64.infinity(), toward_three) == 3.0
}

expect "{NotSettled { goal: :latitude, limit: 3 }}" == "the latitude didn't settle within 3 steps"

test "a search's limit counts the bounds, which it tries first" {
  expect search(:geodesic, 1, 2.0, 3.0, value => value - 2.0) == 2.0
  expect search(:geodesic, 2, 2.0, 3.0, value => value - 3.0) == 3.0
  expect search(:geodesic, 3, 2.0, 3.0, value => value - 2.25) == 2.25
  expect search(:geodesic, 2, 2.0, 3.0, value => value - 2.25) fails NotSettled {
    goal: :geodesic,
    limit: 2,
  }
}

test "a search finds a zero of any size, though the miss is level on both sides of it" {
  zero = each(3e-140, 0.7, 5e99)
  found = search(:geodesic, 40, 1e-150, 1e150, value => (value - zero) / (value + zero))
  expect (found / zero).is_near(1.0, 3e-15)
}

test "a search gets past a zero that stalls the secant method" {
  expect search(:geodesic, 100, 1.0, 2.0, value => (value - 1.3).powi(9)).is_near(1.3, 0.03)
}

test "a search settles on a jump that could be rounding, but not on a larger one" {
  expect search(:geodesic, 200, 1.0, 2.0, value => F64(1e-14).copysign(value - 1.3))
    .is_near(1.3, 2e-15)
  expect search(
    :geodesic,
    200,
    1.0,
    2.0,
    value => F64(1e-12).copysign(value - 1.3),
  ) fails NotSettled { .. }
}

test "a search never settles without a zero" {
  stray = each(-1.0, 1.0, F64.nan(), F64.infinity())
  expect search(:geodesic, 200, 1.0, 2.0, _ => stray) fails NotSettled { .. }
}
