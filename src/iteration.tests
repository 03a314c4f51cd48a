fn toward_three(value: F64) -> F64 { min(value + 1.0, 3.0) }

test "the limit counts the step that shows the value has settled" {
  expect settle(:latitude, 4, 0.0, toward_three) == 3.0
  expect settle(:latitude, 3, 0.0, toward_three) fails NotSettled { goal: :latitude, limit: 3 }
}

test "a value that swings, or isn't finite, never settles" {
  expect settle(:latitude, 50, 1.0, value => -value) fails NotSettled { .. }
  stray = each(F64.nan(), F64.infinity())
  expect settle(:latitude, 50, 1.0, _ => stray) fails NotSettled { .. }
}

test "a step back from infinity isn't within the tolerance" {
  expect settle(:latitude, 50, F64.infinity(), toward_three) == 3.0
}

expect "{NotSettled { goal: :latitude, limit: 3 }}" == "the latitude didn't settle within 3 steps"
