# ellipsoid
This Stet package works with positions on any flattened globe, such as the Earth. It converts among latitude and height, planet-centered coordinates and local east-north-up frames. It also finds how one place looks from another, how far apart they are over the surface, and what route joins them.

Every position belongs to a reference system, such as WGS 84. Positions in different systems are only compared once you've registered shifts that connect the systems.

[Proofs](#whats-proved) cover which shifts are used, when a call is refused and what a result says about itself. They don't cover the arithmetic, so the accuracy of every number is [only tested](#whats-only-tested). Limits and edge cases are in [the fine print](#the-fine-print).

## Getting started
Add the package with `stet add PATH_TO_THIS_FOLDER geo/ellipsoid`. This program sights and measures from Geneva to Mont Blanc, whose position is in another system.

```stet
import geo/ellipsoid { Ellipsoid, Geographic, NotSettled, Registry, Shift, System }

fn main() {
  wgs84 = System("WGS 84", Ellipsoid(6378137.0, 1.0 / 298.257223563))
  ed50 = System("ED50", Ellipsoid(6378388.0, 1.0 / 297.0))
  var shifts = Registry()
  shifts.register(ed50, wgs84, Shift { translation: [-87.0, -98.0, -121.0] })

  geneva = Geographic(wgs84, latitude: 46.2044, longitude: 6.1432, height: 425.0)
  summit = Geographic(ed50, latitude: 45.8335, longitude: 6.8663, height: 4810.0)

  view = geneva.look_at(summit, shifts)
  Console.print("{view.range.to_fixed(0)} m away, {view.elevation.to_fixed(2)} degrees up")

  way = geneva.geodesic_to(summit, shifts) catch NotSettled(problem) {
    Console.print("no distance: {problem}")
    return
  }

  Console.print("{way.distance.to_fixed(0)} m over the surface of {way.system.name}")
}
```

That prints:

    69696 m away, 3.34 degrees up
    69527 m over the surface of WGS 84

demo/main.stet is a longer example, with a rotation, a local frame, both kinds of refusal and a route to the far side.

## The calls
Angles are in degrees, and lengths are in the unit of the radius. Bearings and azimuths run clockwise from north, from 0 up to 360. Every position and result has a `system`.

| Call | What it gives |
|-|-|
| `Ellipsoid(radius, flattening)` | A shape. The flattening is at least 0 and less than 1. |
| `System(name, ellipsoid)` | A reference system. Two are the same only if both parts are. |
| `Geographic(system, latitude, longitude, height = 0)` | A position, with its height above the ellipsoid. |
| `Centered(system, x, y, z)` | A position from the planet's center. z points north, and x to longitude 0. |
| `Local(origin, east, north, up)` | A position as an offset from a Geographic. |
| `to_geographic()`, `to_centered()`, `to_local(origin, shifts)` | The same position in another form. |
| `in_system(system, shifts)` | A Geographic or a Centered in another system. |
| `observer.look_at(target, shifts)`, `local.view()` | A View, with `range`, `elevation` and `azimuth`. |
| `start.geodesic_to(target, shifts)` | A Geodesic, with `distance`, `initial_bearing` and `final_bearing`. It runs between the surface points beneath the two positions. |
| `start.route_to(target, shifts)` | A Route, with `length`, `initial_bearing` and `final_bearing`, and its `start` and `end` on the surface. |
| `route.waypoint_at(distance)`, `route.waypoints(spacing)` | A Waypoint, or a list of them. Each has a `position` at height 0, its `distance` from the start, and the `bearing` of travel there. |
| `start.set_out(bearing, distance)` | The Waypoint that's reached along the geodesic. |
| `Registry()`, `shifts.register(from, to, shift)` | A set of shifts. Each works in both directions. |
| `shifts.chain(from, to)` | The systems along the chain with the fewest shifts. |
| `shifts.prefer(system)`, `shifts.clear_preference()` | Sets or clears the system that wins a tie between chains. `shifts.preferred` is that system, or none. |

A comparison is made in the system of the observer, origin or start. Within one system, you can leave out its `shifts`.

## When a call fails
| Failure | When it happens |
|-|-|
| `NotConnected` | No chain of registered shifts connects the two systems. |
| `NotSettled` | An iteration didn't settle within its limit. That's 1,000 steps, unless you pass `limit:` to `geodesic_to`, `route_to`, `set_out`, `waypoint_at`, `waypoints`, `to_geographic` or a Geographic's `in_system`. |
| `Invalid` | An argument is out of range or isn't finite, or a height is too deep. But a `limit` below 1 panics, so check one from outside with `Limit.of(n)`. |
| `Conflict` | A shift has the same system at both ends, its pair already has one, or a name is registered with another ellipsoid. |
| `Overflow` | A length is too large for a 64-bit float. |

Expect `NotSettled` from `geodesic_to` if the points are nearly opposite. It doesn't fall back to another method, so use `route_to` for those.

## Shifts between systems
A `Shift` is a seven-parameter Helmert transformation of the centered coordinates. It has a `translation`, `rotation_arcseconds` and `scale_ppm`, which are all zero by default. Rotations have the "position vector" signs, so negate any that are published as "coordinate frame".

If two systems have no shift between them, a position goes along the chain with the fewest shifts. Chains can tie. Old systems often have shifts to both WGS 84 and ETRS89, and the two chains can land meters apart. The order of registration decides between them, unless you prefer a system:

```stet
import geo/ellipsoid { Ellipsoid, Registry, Shift, System }

fn main() {
  wgs84 = System("WGS 84", Ellipsoid(6378137.0, 1.0 / 298.257223563))
  etrs89 = System("ETRS89", Ellipsoid(6378137.0, 1.0 / 298.257222101))
  ed50 = System("ED50", Ellipsoid(6378388.0, 1.0 / 297.0))
  osgb36 = System("OSGB36", Ellipsoid(6377563.396, 1.0 / 299.3249646))

  var shifts = Registry()
  shifts.register(ed50, wgs84, Shift { translation: [-87.0, -98.0, -121.0] })
  shifts.register(osgb36, wgs84, Shift { translation: [375.0, -111.0, 431.0] })
  shifts.register(ed50, etrs89, Shift { translation: [-84.0, -97.0, -117.0] })
  shifts.register(osgb36, etrs89, Shift { translation: [371.0, -112.0, 434.0] })
  Console.print(shifts.chain(ed50, osgb36).map(system => system.name).join(", "))

  shifts.prefer(etrs89)
  Console.print(shifts.chain(ed50, osgb36).map(system => system.name).join(", "))
}
```

That prints:

    ED50, WGS 84, OSGB36
    ED50, ETRS89, OSGB36

**A preference never makes a chain longer.** If you also registered a shift straight from ED50 to OSGB36, that would be used. To go through ETRS89 anyway, convert to it first, as in `position.in_system(etrs89, shifts).in_system(osgb36, shifts)`.

## Routes and waypoints
A route is the shortest way between the surface points beneath two positions. This program follows one, and then sets out on a bearing.

```stet
import geo/ellipsoid { Ellipsoid, Geographic, System }

fn main() {
  wgs84 = System("WGS 84", Ellipsoid(6378137.0, 1.0 / 298.257223563))
  london = Geographic(wgs84, latitude: 51.47, longitude: -0.45)
  new_york = Geographic(wgs84, latitude: 40.64, longitude: -73.78)

  route = london.route_to(new_york)
  for waypoint in route.waypoints(spacing: 2_000_000.0) {
    at = waypoint.position
    place = "{at.latitude.to_fixed(2)}, {at.longitude.to_fixed(2)}"
    Console.print("{waypoint.distance.to_fixed(0)} m: {place} on {waypoint.bearing.to_fixed(1)}")
  }

  ahead = london.set_out(bearing: 288.0, distance: 1_000_000.0).position
  Console.print("1,000 km out: {ahead.latitude.to_fixed(2)}, {ahead.longitude.to_fixed(2)}")
}
```

That prints:

    0 m: 51.47, -0.45 on 288.0
    1851803 m: 53.58, -27.69 on 266.2
    3703606 m: 49.45, -53.70 on 245.7
    5555409 m: 40.64, -73.78 on 231.4
    1,000 km out: 53.40, -14.84

Use `route_to` if you need points along the way, or an answer for every pair of places. Use `geodesic_to` if you want Vincenty's iteration itself, and can handle its refusals. To go somewhere on a bearing, use `set_out` and not a local frame, which is flat.

- `waypoint_at` takes any distance from 0 to the route's length.
- `waypoints` cuts a route into the fewest equal legs that are no longer than the spacing, and at least one. It gives both ends. The spacing has to be finite and more than 0, and need at most 1,000,000 legs.
- `set_out` takes any finite bearing, and a distance of up to 1,000 radii either way, so it can go round and round. A negative distance goes backward, and the waypoint's bearing still points forward.

## What's proved

### Systems and shifts
- No call converts or compares across two systems unless registered shifts connect them, and none fails with `NotConnected` if they do.
- Whatever you prefer, a chain is made of registered shifts, no chain is shorter, and the way back is its reverse. Finding a chain never hangs or panics. How long it takes isn't proved.
- A preference picks the chain just as [Ties between chains](#ties-between-chains) says. Which chain is the usual one, when several tie, is only tested.
- A new registry has no preference. Setting or clearing one changes no shift, takes no name and leaves the same systems connected. Registering a shift leaves the preference as it was.
- Every call that crosses between systems takes the position through each shift of the chain that `shifts.chain` gives, once and in order.
- Registering a shift links that pair of systems and no other, by your shift one way and its inverse the other. That the inverse undoes it is only tested. Earlier shifts stay as they were, and a refused one changes nothing.

### Iterations
- A call fails with `NotSettled` exactly when one of its iterations gives up. Each gets the limit that you passed, and keeps to it.
- You only get a geodesic, a latitude, a route or a waypoint after its iteration has settled, unless it needs none. Those that need none are a latitude within the polar axis's tolerance or in the equator's plane, a route along a meridian, and a waypoint at distance 0 or at a route's end.
- For a latitude or `geodesic_to`, settled means that the iteration's value is finite, and that another step would move it by at most 1 part in 10^13. It only gives up once it has taken every step that's allowed, and none has settled.
- For a route or a waypoint, settled means that the iteration's own measure of its error is at most 1e-13. It only gives up once it has taken every step that's allowed, and none has brought that down to 1e-15. That it's the true relative error, in longitude or distance, is only tested.

### Results
- Each result carries the system that it was asked for in.
- A position at latitude 90 or -90 has longitude 0, and so does one whose depth reaches the axis.
- Centered coordinates on the axis, or within its tolerance, convert to longitude 0 and latitude 90, or -90 if z is negative. That points farther out keep their longitude is only tested.
- No position is too deep, and a finite height is only refused if it's too deep. The formulas for which heights are too deep, and which reach the axis, are only tested.
- Any position's own latitude, longitude and height are accepted, and make an equal position.

### Following a route
- A bearing, a distance or a spacing is `Invalid` exactly when it's outside its range, and the failure says which.
- A waypoint is at height 0, and its `distance` is the one that you asked for. Setting out for distance 0 gives exactly the start's latitude and longitude.
- A route's first and last waypoints have exactly the start's and the shifted target's latitude and longitude, and its initial and final bearings.
- A route's length divided by its number of legs is never more than the spacing, and with fewer legs it would be. The list holds the start, and then what `waypoint_at` gives for the end of each leg, in order.
- That a route is the shortest way, and that its waypoints lie along it, are only tested.

## What's checked on every call
The prover can't follow trigonometry, so these hold because the code tests its own answer. What's proved is that no result gets past the test.
- Coordinates, heights, ranges, distances and routes' lengths are finite. If one isn't, the call fails with `Overflow`.
- Latitudes, longitudes, elevations, azimuths and bearings are in their ranges, and so aren't NaN. If a computed one weren't, the call would panic. No input is known to cause that.
- A height that a conversion works out isn't too deep. If rounding takes it there, it becomes the greatest depth. That's only known to happen if the radius is below about 1e-309.

## What's only tested
All of the trigonometry is only tested, and so is all that the fine print promises about accuracy or speed.
- Conversions, shifts and distances match worked examples from the Ordnance Survey, the EPSG and Geoscience Australia.
- Round trips are tried on the Earth, and through centered and local coordinates on flattenings up to 0.99. Poles come back as poles, and a waypoint within the axis's tolerance is one.
- A depth that's accepted is the distance to the nearest point of the surface.
- A view's range, elevation and azimuth lead back to its point, except for the parts that count as 0.
- Distances on the Earth agree with Vincenty's series to 0.1 mm. On flatter globes, they and their bearings agree with a simulated bead that slides over the surface, and no sampled detour is shorter. On a globe as flat as a coin, they agree with straight lines across its faces and over its rim.
- Routes and waypoints agree with the bead too, even between nearly opposite points. No sampled detour is shorter than a route, a tie sets out northward, and routes agree with `geodesic_to` and with the straight lines on a coin.
- Every pair has a route at the default limit. Setting out from a waypoint arrives at the route's end, ten times closer than [is promised](#the-accuracy-of-routes).
- The chains that are [called quick](#the-speed-of-chains) are timed among 1,000 other systems, against a small registry.
- Ordinary input gets an answer. No proof says which iterations settle, or that `Overflow` is kept for lengths near the largest float.
- Extreme floats give an answer or a failure, and not a panic or a hang. The loop that integrates along a geodesic isn't proved to end.

## The fine print

### Large rotations
A shift's three angles make one true rotation, about the axis that they form, where published shifts assume a small-angle matrix. On the Earth, the two differ by up to 2 mm for a turn of 5 arcseconds, 3 cm for 20 and 27 cm for 60.

### Ties between chains
The usual chain is the one that's used with no preference. If one of the shortest chains passes through the preferred system between its ends, the chain is the usual one to that system and then the usual one from it. That holds even if the usual chain between the ends already passes through it. Otherwise the chain is the usual one.

A later preference replaces an earlier one. You may prefer any system at any time, even before it has a shift. That doesn't register it or take its name, and both its name and its ellipsoid have to match.

### The speed of chains
Each call searches for its chain anew, and with a preference it takes up to three searches. What can slow a search is a hub, which is a system with many shifts, such as WGS 84. Whatever you prefer, short chains are about as quick in a large registry as in a small one:
- A direct shift is always quick.
- Two shifts are quick unless both ends are hubs. They take time for each shift of the end that has fewer.
- Three shifts are quick unless the end whose name sorts first is a hub or has a shift to one, even one that isn't on the chain. The search starts from that end. If neither end is a hub, a preference's extra searches take no longer in a large registry.

Any other chain can take time for every registered shift, and a preference can do that to a chain of four or more that's quick without it. To move millions of points along such a chain, register just its shifts.

### The polar axis
When a conversion works out a latitude and longitude, a point counts as on the polar axis if it's within 1e-14 of the radius from it, or of its distance from the center if that's greater. This is the axis's tolerance, and on the Earth's surface it's 64 nanometers. Such a point gets longitude 0 and a latitude of exactly 90, or -90 south of the equator's plane. Centered and local coordinates are never adjusted, and nor is a latitude and longitude that you give for a point near the axis.

So up to a flattening of 0.9, a pole comes back as a pole from a frame on the surface, or from a system that's placed nearby. That covers a chain of up to 30 shifts that each turn by at most a degree, or up to 5 with any turns. A longer chain can still lose it, and so can a frame as far away as the Moon, or a shift of almost exactly the tolerance, if it's within only the other system's.

A waypoint that's worked out within the tolerance is a pole too. Bearings there are as on longitude 0, both leaving and arriving. So one who reaches the north pole along longitude 50 is on bearing 310.

### The greatest depth
The greatest depth at a latitude is where its normal meets the equator's plane. That's radius × (1 - e²) / √(1 - e² sin² latitude), where e² is the eccentricity squared, and on the Earth it's over 6,335 km. A height that's deeper by more than 1e-14 of the radius fails with `Invalid.depth`. One that's accepted and reaches the axis, as at a sphere's center, gets longitude 0. Centered and local coordinates may be anywhere inside the globe.

Right at the greatest depth, a northern and a southern surface point are equally near. So a conversion may give either latitude, and a geodesic from another system may end at either.

### Round trips
A position that goes to another form or system and back is where it was, to within rounding and two limits. Working out a latitude can move a point onto the axis from within its tolerance. It can also move any point by about 3e-16 / (1 - flattening) of the radius, because the flattening has no cap, and a latitude in degrees is too coarse for the faces of an extremely flat globe. That's 3e-14 at a flattening of 0.99, 3e-9 at 1 - 1e-7, and most of the radius at the flattest.

Rounding adds up along a chain. Near the Earth's surface, a round trip returns to within 20 nanometers along up to 4 shifts that each turn by at most a degree. Each further shift can add about 2 nanometers, and one with a large turn about 12.

### Rounding in views and bearings
In working out a view's elevation and azimuth, each of east, north and up counts as 0 if its size is at most 1e-14 of the largest of the radius, the size of the observer's height, and the range. That goes for both `look_at` and `local.view()`, and it changes no range or local coordinate.

So a target straight overhead or underfoot has azimuth 0 and elevation 90 or -90, your own place has 0 for both, and a target due north has azimuth 0. Up to a flattening of 0.9, and for a radius above 1e-300, any target at your own longitude in your own system has azimuth exactly 0 or 180.

Geodesics and routes have no such rule. A bearing between points that are only nanometers apart means nothing, since rounding decides it.

### Where Vincenty's iteration settles
`geodesic_to` uses Vincenty's iteration, but not his series, which are only accurate on a nearly round globe. It works out the integrals that they stand for, so a distance that settles is accurate on any globe.

On the Earth, the iteration doesn't settle within about a degree of the antipode. That region grows with the flattening: it took in under 1% of sampled pairs at 0.1 (about Saturn's), 16% at 0.5 and 60% at 0.9. Above about 0.97, even two neighbors on the equator need a higher limit.

### Which route you get
A target in another system is shifted first, at its own height, for a route as for a geodesic. If two ways tie, the route is the one that sets out northward. Exactly opposite points, and a point and itself, get the bearings that `geodesic_to` gives.

### The accuracy of routes
Where `route_to` and `geodesic_to` both answer, their lengths agree to 1e-12 of the radius. Up to a flattening of 0.9, no way is shorter than a route by more than 1e-11 of the radius, and setting out from any of its waypoints for the distance that's left arrives within that of its end. That takes a radius above about 1e-312, since smaller floats have too few digits.

Flatter globes have routes too, but waypoints lose digits there. For each radius traveled, one can be off by about 1e-15 / (1 - flattening) of the radius, as well as the axis's tolerance and what a latitude loses.

### The cost of many waypoints
The most legs that are allowed take about 5 seconds on the Earth, or 35 at a flattening of 0.9. They take about 150 MB if the system's name has up to 16 bytes. Each waypoint holds two copies of the name, so for a longer one add up to 3 MB for each of its bytes. That comes to about 210 MB for 42 bytes, and 1.4 GB for 600.
