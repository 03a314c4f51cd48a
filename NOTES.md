# Notes

## Open questions
None.

## Rules that must always hold
1. Two positions in different reference systems are never compared, unless shifts that I
   registered connect the systems. If they do, I'm not turned away.
2. No chain of my shifts is shorter than the one that's used. A preference only breaks ties.
3. I'm never handed the last guess of an iteration that didn't settle within its limit.
4. A point on the polar axis has longitude zero. When a conversion works out a latitude, that takes
   in any point within 1e-14 of the radius, or of its distance from the center if that's greater.
   It gets latitude 90, or -90 south of the equator's plane. A depth that I give gets longitude 0
   only if it reaches the axis. A waypoint that's worked out within the tolerance is a pole too.
5. Every result says which reference system it's in, and none holds a NaN or an infinity.
6. Converting a position to another form or system, and back, leaves it where it was, to within
   rounding and two limits. Working out a latitude can move a point onto the axis from within rule
   4's tolerance, and can move any point by about 3e-16 / (1 - flattening) of the radius.
   Rounding adds up with each shift of a chain.
7. A surface distance is that of the shortest way, however flat my globe is.
8. Up to flattening 0.9, a pole that I take to a system placed nearby, or to a local frame on the
   surface, comes back with longitude 0. That covers a chain of up to 30 shifts that each turn by at
   most a degree, or up to 5 with any turns. But the axis's tolerance wins over a shift of almost
   exactly its size: one that's within only the other system's tolerance loses the pole.
9. No position is deeper than the greatest depth at its latitude, beyond 1e-14 of the radius.
10. Any latitude, longitude and height that the package gives me are accepted when I give them back,
    and make an equal position.
11. Up to flattening 0.9, every connected pair has a route at the default limit, unless a length
    overflows, and no way is shorter by more than 1e-11 of the radius. This leaves out a radius below
    about 1e-312.
12. Up to flattening 0.9, if I set out from any waypoint of a route, on its bearing, for the distance
    that's left, I arrive within 1e-11 of the radius of the route's end. This leaves out a radius
    below about 1e-312.
13. A route's length divided by its number of legs is never more than my spacing.
14. Whatever I prefer, the chain for the way back is the reverse of the way out.
15. A preference never changes which systems are connected.
16. Every call that crosses between systems uses the chain that I'm told when I ask.
17. A chain of two shifts, with an end that has few shifts, is about as quick in a large registry as
    in a small one, whatever the names, the order of registration and my preference.
18. If both ends of a chain of three shifts have few shifts, my preference adds no time that grows
    with the registry.
19. Up to flattening 0.9, with a radius above 1e-300, if I'm off the polar axis, a target at my own
    longitude in my own system has azimuth exactly 0 or 180.

## Other rules
- A longitude may be any finite number. It's stored above -180 and up to 180.
- A latitude of exactly 90 or -90 drops its longitude, so frames and bearings at a pole are as on
  longitude 0, both leaving and arriving.
- A point inside the globe gets the latitude of the nearest surface point, and the northern one if
  two tie. The center is at latitude 90.
- If chains tie, the usual one is found by a search that starts from the end whose name sorts first,
  tries shifts in the order that they were registered, and takes the first chain that it finds.
- If one of the shortest chains passes through my preferred system, the chain is the usual one to
  that system and then the usual one from it. That holds even if the usual chain between the two
  ends passes through it by another way. If none does, or it's an end, the chain is the usual one.
- A system is connected to itself, even if it was never registered.
- A registered shift can't be replaced or removed. Build another registry.
- A point seen from itself has elevation 0 and azimuth 0, and its geodesic and its route have
  bearings of 0.
- Exactly opposite points do get a distance. Their geodesic and their route go over the north pole,
  or from a pole along longitude 0. They have to be opposite as floats, which 76.035 and 256.035
  aren't.
- The `limit` of `geodesic_to` or `route_to` applies to each of its iterations: the target's
  latitude, if it has to change systems, and then the geodesic. That of `waypoints` applies to each
  waypoint. `NotSettled` says which one it was.
- A target in another system is shifted at its own height, and then counts as the surface point
  beneath it.
- A route's length is 0 only from a point to itself. If it would round to 0 between two others, it's
  the smallest float above 0, so that each end has a distance of its own.
- A leg's length is the route's divided by the number of legs, as floats divide. So a spacing of
  `length / 7.0` gives 7 legs, whichever way that was rounded.
- If both the bearing and the distance are `Invalid`, the bearing is the one that's reported.
