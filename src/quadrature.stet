// Numerical integration.

// The positive nodes of the 10-point Gauss-Legendre rule, each with its weight.
const rule: [(F64, F64); 5] = [
  (0.14887433898163122, 0.29552422471475287),
  (0.4333953941292472, 0.26926671930999635),
  (0.6794095682990244, 0.21908636251598204),
  (0.8650633666889845, 0.1494513491505806),
  (0.9739065285171717, 0.06667134430868814),
]

// Panels stop shrinking here, so that they get past a corner. Its error is about the square of
// this.
const narrowest_panel = 1e-9

// Integrates `f` from 0 to `end`, which is an angle of at most a half turn, to about 15 digits.
// `smooth_within` says how far a point is, at least, from f's nearest complex singularity.
pub fn integrate(end: F64, f: fn(F64) -> F64, smooth_within: fn(F64) -> F64) -> F64 {
  var total = 0.0, start = 0.0
  while start < end {
    stop = min(start + max(smooth_within(start) / 2.0, narrowest_panel), end)
    (middle, half) = ((start + stop) / 2.0, (stop - start) / 2.0)
    for (node, weight) in rule {
      total += half * weight * (f(middle - half * node) + f(middle + half * node))
    }

    start = stop
  }

  total
}
