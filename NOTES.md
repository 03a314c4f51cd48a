# Notes

## Open questions
- **Does "Vincenty" mean his series, or his iteration?** The series are only accurate on a nearly
  round globe, and the spec says "any flattened globe". So the package runs his iteration, and
  works out the integrals that his series stand for.
- **Should nearly opposite points get a distance some other way?** Here they don't: the spec asks
  for Vincenty and a report. On very flat globes, that turns away many pairs (README.md).
- **What is a shift?** The spec doesn't say. Here it is a translation, a rotation and a change of
  scale of the centered coordinates (a Helmert transformation), and it works in both directions.

## Rules that must always hold
1. Two positions in different reference systems are never compared, unless shifts that I
   registered connect the systems. If they do, I'm not turned away.
2. No chain of my shifts is shorter than the one that's used.
3. I'm never handed the last guess of an iteration that didn't settle within its limit.
4. A point on the polar axis has longitude zero.
5. Every result says which reference system it's in, and none holds a NaN or an infinity.
6. Converting a position to another form or system, and back, leaves it where it was.
7. A surface distance is that of the shortest way, however flat my globe is.

## Other rules
- A longitude may be any finite number. It's stored above -180 and up to 180.
- A latitude of exactly 90 or -90 drops its longitude, so frames and bearings at a pole are as on
  longitude 0. A point that rounding leaves a hair off the axis keeps the longitude that it has, as
  does a Geographic that's built with a depth that happens to reach the axis.
- A point inside the globe gets the latitude of the nearest surface point, and the northern one if
  two tie. The center is at latitude 90.
- A shift's three angles are one true rotation, about the axis that they form. The usual small-angle
  matrix differs from that by a millimeter or two at 5 arcseconds on the Earth.
- If chains tie, the search starts from the end whose name sorts first, tries shifts in the order
  that they were registered, and takes the first chain that it finds.
- A system is connected to itself, even if it was never registered.
- A registered shift can't be replaced or removed. Build another registry.
- A point seen from itself has elevation 0 and azimuth 0, and its geodesic has bearings of 0. For a
  point straight above or below, the azimuth is only rounding noise.
- Exactly opposite points do get a distance. Their geodesic goes over the north pole, or from a pole
  along longitude 0.
- The `limit` of `geodesic_to` applies to each of its iterations: the target's latitude, if it has to
  change systems, and then the geodesic. `NotSettled` says which one it was.
