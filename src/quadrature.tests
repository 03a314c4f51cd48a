test "one panel is exact for a polynomial of degree 19" {
  for degree in 0..=19 {
    area = integrate(1.0, x => x.powi(degree), _ => F64.infinity())
    expect area.is_near(1.0 / F64(degree + 1), 1e-15)
  }
}

test "a bend is integrated closely, however sharp it is" {
  gap = each(1.0, 1e-3, 1e-8, 1e-16)
  hyperbola_area = F64(1).hypot(gap) + gap * gap * (1.0 / gap).asinh()
  area = integrate(2.0, x => (x - 1.0).hypot(gap), x => (x - 1.0).hypot(gap))
  expect area.is_near(hyperbola_area, 4e-15)
}

expect integrate(0.0, _ => 1.0, _ => 1.0) == 0.0
