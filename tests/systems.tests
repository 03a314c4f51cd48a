import ellipsoid { Ellipsoid, Invalid, System }

test "WGS 84 has its published polar radius and eccentricity" {
  earth = Ellipsoid(6378137.0, 1.0 / 298.257223563)
  expect earth.polar_radius().is_near(6356752.314245, 1e-6)
  expect earth.eccentricity_squared().is_near(6.69437999014e-3, 1e-14)
}

test "a sphere is an ellipsoid" { expect Ellipsoid(2.0, 0.0).polar_radius() == 2.0 }

test "a radius must be positive and finite" {
  expect Ellipsoid(each(0.0, -1.0, F64.infinity(), F64.nan()), 0.0) fails Invalid.radius
}

test "a flattening must be from 0 up to 1, so its inverse is refused" {
  expect Ellipsoid(1.0, each(-0.1, 1.0, 298.257, F64.nan())) fails Invalid.flattening
  expect "{Invalid.flattening}" == "a flattening must be at least 0 and less than 1"
}

test "systems are the same only if their names and ellipsoids are" {
  system = System("A", Ellipsoid(1.0, 0.1))
  expect system == System("A", Ellipsoid(1.0, 0.1))
  expect system != System("B", Ellipsoid(1.0, 0.1))
  expect system != System("A", Ellipsoid(1.0, 0.2))
}
