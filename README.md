# ellipsoid
A Stet package for positions on any flattened globe. It converts among latitude and height, planet-centered coordinates and local east-north-up frames, shifts positions between reference systems, and finds surface distances and bearings by Vincenty's iteration.

Add it with `stet add PATH_TO_THIS_FOLDER geo/ellipsoid`, and then:

```stet
import geo/ellipsoid { Ellipsoid, Geographic, NotSettled, Registry, Shift, System }

fn main() {
  wgs84 = System("WGS 84", Ellipsoid(6378137.0, 1.0 / 298.257223563))
  ed50 = System("ED50", Ellipsoid(6378388.0, 1.0 / 297.0))
  var shifts = Registry()
  shifts.register(ed50, wgs84, Shift { translation: [-87.0, -98.0, -121.0] })

  geneva = Geographic(wgs84, latitude: 46.2044, longitude: 6.1432, height: 425.0)
  summit = Geographic(ed50, latitude: 45.8335, longitude: 6.8663, height: 4810.0)

  view = geneva.look_at(summit, shifts)
  Console.print("{view.range.to_fixed(0)} m away, {view.elevation.to_fixed(2)} degrees up")

  way = geneva.geodesic_to(summit, shifts) catch NotSettled(problem) {
    Console.print("no distance: {problem}")
    return
  }

  Console.print("{way.distance.to_fixed(0)} m over the surface of {way.system.name}")
}
```

That prints:

    69696 m away, 3.34 degrees up
    69527 m over the surface of WGS 84

demo/main.stet is a longer example, with a rotation, a local frame and both kinds of refusal.

## The calls
Angles are in degrees, and lengths are in the unit of the radius. Bearings and azimuths run clockwise from north, from 0 up to 360. Every position and result has a `system`.

| Call | What it gives |
|-|-|
| `Ellipsoid(radius, flattening)` | A shape. The flattening is at least 0 and less than 1. |
| `System(name, ellipsoid)` | A reference system. Two are the same only if both parts are. |
| `Geographic(system, latitude, longitude, height = 0)` | A position, with its height above the ellipsoid. |
| `Centered(system, x, y, z)` | A position from the planet's center. z points north, and x to longitude 0. |
| `Local(origin, east, north, up)` | A position as an offset from a Geographic. |
| `to_geographic()`, `to_centered()`, `to_local(origin, shifts)` | The same position in another form. |
| `in_system(system, shifts)` | A Geographic or a Centered in another system. |
| `observer.look_at(target, shifts)`, `local.view()` | A View, with `range`, `elevation` and `azimuth`. |
| `start.geodesic_to(target, shifts)` | A Geodesic, with `distance`, `initial_bearing` and `final_bearing`. It runs between the surface points beneath the two positions. |
| `Registry()`, `shifts.register(from, to, shift)` | A set of shifts. Each works in both directions. |
| `shifts.chain(from, to)` | The systems along the chain with the fewest shifts. |

A comparison is made in the system of the observer, origin or start. Within one system, you can leave out its `shifts`.

A `Shift` has a `translation`, `rotation_arcseconds` and `scale_ppm`, all zero by default. Rotations have the "position vector" signs, so negate any that are published as "coordinate frame".

| Failure | When |
|-|-|
| `NotConnected` | No chain of registered shifts connects the two systems. |
| `NotSettled` | An iteration didn't settle within its limit. That's 1,000 steps, unless you pass `limit:` to `geodesic_to`, `to_geographic` or a Geographic's `in_system`. |
| `Invalid` | An argument is out of range, or isn't finite. |
| `Conflict` | A shift has the same system at both ends, its pair already has one, or a name is registered with another ellipsoid. |
| `Overflow` | A length is too large for a 64-bit float. |

Expect `NotSettled` from `geodesic_to` for points that are nearly opposite, where Vincenty's iteration doesn't converge. On the Earth, that's within about a degree of the antipode. The region grows with the flattening: it took in under 1% of sampled pairs at 0.1 (about Saturn's), 16% at 0.5 and 60% at 0.9. Distances that do settle stay accurate on such globes, because the package integrates numerically where Vincenty used series.

## What's proved
- No call converts or compares across two systems unless registered shifts connect them, and none fails with `NotConnected` if they do.
- A chain is made of registered shifts, and no chain is shorter. Applying its shifts to a position is only tested.
- Registering a shift links that pair of systems and no other, and a refused one changes nothing.
- The loop that both iterations run in only returns a value that another step would move by at most 1 part in 10^13, and a geodesic is only returned if that loop succeeded. The steps themselves, and counting them against the limit, are only tested.
- A position at latitude 90 or -90 has longitude 0, and so does one that's converted from x = y = 0.
- Each result carries the system that it was asked for in. Coordinates, ranges and distances are finite, which is checked on every call.

## What's only tested
All of the trigonometry, and so the accuracy of every number:
- Conversions, shifts and distances match worked examples from the Ordnance Survey, the EPSG and Geoscience Australia.
- Round trips on the Earth return to within 20 nanometers near the surface, and a tie between chains is broken the same way in both directions.
- Distances on the Earth agree with Vincenty's series to 0.1 mm. On flatter globes, they and their bearings agree with a simulated bead that slides over the surface, and no sampled detour is shorter.
- Extreme floats give an answer or a failure, and not a panic. That a computed latitude or longitude is in range is checked at run time.
