test "the EPSG's worked example takes WGS 72 to WGS 84" {
  shift = Shift {
    translation: [0.0, 0.0, 4.5],
    rotation_arcseconds: [0.0, 0.0, 0.554],
    scale_ppm: 0.219,
  }

  moved = Transform(shift).apply(vec3(3657660.66, 255768.55, 5201382.11))
  expect (moved - vec3(3657660.78, 255778.43, 5201387.75)).length() < 0.01
}

test "a quarter turn about each axis is right-handed, and comes before the translation" {
  quarter = 90.0 * 3600.0
  point = vec3(1.0, 2.0, 3.0)
  about_x = Shift { rotation_arcseconds: [quarter, 0.0, 0.0] }
  about_y = Shift { rotation_arcseconds: [0.0, quarter, 0.0], scale_ppm: 1e6 }
  about_z = Shift { rotation_arcseconds: [0.0, 0.0, quarter], translation: [10.0, 0.0, 0.0] }
  expect Transform(about_x).apply(point) == vec3(1.0, -3.0, 2.0)
  expect Transform(about_y).apply(point) == vec3(6.0, 4.0, -2.0)
  expect Transform(about_z).apply(point) == vec3(8.0, 1.0, 3.0)
}

test "a turn is as large as it says, from a microarcsecond to more than a circle" {
  degrees = each(1e-6 / 3600.0, 1.0, 135.0, 200.0, -300.0, 400.0)
  turn = Transform(Shift { rotation_arcseconds: [0.0, 0.0, degrees * 3600.0] })
  expected = vec3(degrees.to_radians().cos(), degrees.to_radians().sin(), 0.0)
  expect (turn.apply(vec3(1.0, 0.0, 0.0)) - expected).length() < 2e-15
}

test "a shift may change the unit of length" {
  to_kilometers = Transform(Shift { scale_ppm: -999_000.0 })
  expect to_kilometers.apply(vec3(5000.0, 0.0, 0.0)) == vec3(5.0, 0.0, 0.0)
  expect to_kilometers.inverse().apply(vec3(5.0, 0.0, 0.0)) == vec3(5000.0, 0.0, 0.0)
}

fn floats(parts: [i16; 3], unit: F64) -> [F64; 3] {
  [F64(parts[0]) * unit, F64(parts[1]) * unit, F64(parts[2]) * unit]
}

test "the inverse undoes any shift" (move: [i16; 3], turn: [i16; 3], scale: i16, at: [i16; 3]) {
  transform = Transform(Shift {
    translation: floats(move, 1.0),
    rotation_arcseconds: floats(turn, 20.0),
    scale_ppm: F64(scale),
  })

  point = vector(floats(at, 200.0))
  expect (transform.inverse().apply(transform.apply(point)) - point).length() < 1e-7
}

test "a rotation of any size keeps lengths" {
  transform = Transform(Shift { rotation_arcseconds: [each(1.0, 1e5, 1e300), -7e4, 3e4] })
  expect transform.apply(vec3(2.0, 3.0, 6.0)).length().is_near(7.0, 1e-14)
}

test "a shift that isn't finite, or can't be undone, is refused" {
  bad = each(F64.nan(), F64.infinity())
  expect Transform(Shift { translation: [0.0, bad, 0.0] }) fails Invalid.shift
  expect Transform(Shift { rotation_arcseconds: [0.0, 0.0, bad] }) fails Invalid.shift
  expect Transform(Shift { scale_ppm: each(bad, -1e6, -2e6) }) fails Invalid.shift
}
