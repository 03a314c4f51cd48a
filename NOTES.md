# Notes

## Open questions
None.

## Rules that must always hold
1. Two positions in different reference systems are never compared, unless shifts that I
   registered connect the systems. If they do, I'm not turned away.
2. Every call that crosses between systems uses the chain that I'm told when I ask. No chain of my
   shifts is shorter, and the chain for the way back is its reverse. A preference only breaks ties,
   so it never changes which systems are connected.
3. Short chains stay quick in a large registry. Two shifts, with an end that has few shifts, are
   about as quick as in a small one, whatever the names, the order of registration and my
   preference. For three shifts, with two such ends, my preference adds no time that grows with the
   registry.
4. I'm never handed the last guess of an iteration that didn't settle within its limit.
5. Every result says which reference system it's in, and none holds a NaN or an infinity.
6. A point on the polar axis has longitude 0. A depth that I give has to reach the axis for that.
   But a latitude or a waypoint that's worked out moves onto the axis from within its tolerance,
   which is 1e-14 of the radius, or of the distance from the center if that's greater. It gets
   latitude 90, or -90 south of the equator's plane. So up to flattening 0.9, a pole comes back as a
   pole from a local frame on the surface, or from a system placed nearby, along up to 30 shifts
   that each turn by at most a degree or 5 with any turns. The tolerance wins over a shift of almost
   exactly its size: one that's within only the other system's tolerance loses the pole.
7. Apart from that move onto the axis, a position that I convert to another form or system and back
   is where it was, to within rounding. Rounding adds up with each shift of a chain, and working out
   a latitude can move any point by about 3e-16 / (1 - flattening) of the radius.
8. No position is deeper than the greatest depth at its latitude, beyond 1e-14 of the radius.
9. Any latitude, longitude and height that the package gives me are accepted when I give them back,
   and make an equal position.
10. A surface distance is that of the shortest way, however flat my globe is. Up to flattening 0.9,
    and for a radius of about 1e-312 or more, every connected pair also has a route at the default
    limit, unless a length overflows. No way is shorter than that route by more than 1e-11 of the
    radius. If I set out from any of its waypoints, on its bearing, for the distance that's left, I
    arrive within 1e-11 of the radius of its end.
11. A route's length divided by its number of legs is never more than my spacing.
12. Up to flattening 0.9, with a radius above 1e-300, if I'm off the polar axis, a target at my own
    longitude in my own system has azimuth exactly 0 or 180.

## Other rules
- A longitude may be any finite number. It's stored above -180 and up to 180.
- A local frame or a view at a pole is as on longitude 0, and so are a geodesic's bearings there.
- A point inside the globe gets the latitude of the nearest surface point, and the northern one if
  two tie.
- If chains tie, the usual one is found by a search that starts from the end whose name sorts first,
  tries shifts in the order that they were registered, and takes the first chain that it finds.
  Names sort by their bytes, so "Zulu" comes before "alpha", and "Site10" before "Site9".
- A system is connected to itself, even if it was never registered.
- A registered shift can't be replaced or removed. Build another registry.
- The geodesic and the route from a point to itself have bearings of 0.
- Exactly opposite points do get a distance. Their geodesic and their route go over the north pole,
  or from a pole along longitude 0. They have to be opposite as floats, which 76.035 and 256.035
  aren't.
- The `limit` of `geodesic_to` or `route_to` applies to each of its iterations: the target's
  latitude, if it has to change systems, and then the geodesic. That of `waypoints` applies to each
  waypoint. `NotSettled` says which one it was.
- A route's length is 0 only from a point to itself. If it would round to 0 between two others, it's
  the smallest float above 0, so that each end has a distance of its own.
- A leg's length is the route's divided by the number of legs, as floats divide. So a spacing of
  `length / 7.0` gives 7 legs, whichever way that was rounded.
- If several arguments are `Invalid`, the first is reported: a bearing before a distance, and a
  latitude before a longitude before a height. A height that isn't finite is refused as a height,
  and not as a depth.
