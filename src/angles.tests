test "right angles are exact" {
  expect sin_cos(0.0) == (0.0, 1.0)
  expect sin_cos(90.0) == (1.0, 0.0)
  expect sin_cos(180.0) == (0.0, -1.0)
  expect sin_cos(-90.0) == (-1.0, 0.0)
  expect sin_cos(-180.0) == (0.0, -1.0)
}

test "sin_cos agrees with radians in every quadrant" {
  for step in -52..=52 {
    degrees = F64(step) * 7.0
    (sin, cos) = sin_cos(degrees)
    expect sin.is_near(degrees.to_radians().sin(), 1e-15)
    expect cos.is_near(degrees.to_radians().cos(), 1e-15)
  }
}

test "a longitude wraps without rounding" {
  expect wrap_longitude(-0.1) == -0.1
  expect wrap_longitude(180.0) == 180.0
  expect wrap_longitude(-180.0) == 180.0
  expect wrap_longitude(190.0) == -170.0
  expect wrap_longitude(-190.0) == 170.0
  expect wrap_longitude(720.5) == 0.5
  expect wrap_longitude(1e22) == -80.0
}

test "a bearing runs clockwise from north, and never reaches 360" {
  expect bearing(1.0, 0.0) == 90.0
  expect bearing(each(0.0, -0.0), -1.0) == 180.0
  expect bearing(-1.0, 1.0) == 315.0
  expect bearing(-1e-30, 1.0) == 0.0
  expect bearing(0.0, -0.0) == 0.0
}

test "any finite direction has a bearing and an elevation" (a: F64, b: F64) {
  if not (a.is_finite() and b.is_finite()) { return }
  expect 0.0 <= bearing(a, b) < 360.0
  expect -90.0 <= elevation(a, b.abs()) <= 90.0
}

test "rounding never takes an angle past the end of its range" {
  size = each(1e-300, 1.0, 6378137.0, F64.max_value())
  for step in 0..2000 {
    hair = size * F64(0.97).powi(step)
    expect 45.0 <= elevation(size, hair) <= 90.0 and -90.0 <= elevation(-size, hair) <= -45.0
    expect bearing(-hair, size) == 0.0 or 315.0 <= bearing(-hair, size) < 360.0
  }

  expect elevation(size, 0.0) == 90.0 and elevation(-size, 0.0) == -90.0
}
