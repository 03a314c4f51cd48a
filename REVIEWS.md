# Reviews

## 2027-01-07, at c1c4c22
I found one bug, which is in speed, and no wrong answer, panic or hang.

### Bug: two shifts through a hub can take minutes in a large registry
**Input.** Put every system on WGS 84's ellipsoid, give every shift the translation (1, 2, 3), and
prefer nothing. For each of "Old 0" to "Old 999", register a shift to "WGS 84" and one to "ETRS89",
as a user of old European systems would. Then register "ETRS89", "Tokyo" and "Adindan" to "WGS 84".
Take a million Centered points from ETRS89 to Tokyo by `in_system`. The chain is ETRS89, WGS 84,
Tokyo.

**The right answer.** About 0.4 s, as with no old systems. README.md says: "A direct shift, or two
through a hub such as WGS 84, takes no longer in a large registry."

**What it did.** The points were right, but it took a minute. Going to Adindan, which differs from
Tokyo only in its name, stayed quick. These times are from `stet build`:

| Old systems | ETRS89 to Tokyo | ETRS89 to Adindan |
|-|-|-|
| 0 | 0.38 s | 0.33 s |
| 100 | 6.7 s | 0.38 s |
| 1,000 | 60 s | 0.38 s |

### For the owner to decide
README.md or NOTES.md names each of these gaps, so they aren't bugs, but they could hurt a user.
- **A preference loses to a shorter chain, with no warning.** Add a shift from ED50 to OSGB36 of
  (-462, 13, -552) to the ticket's four, and prefer ETRS89. P goes by that shift to
  (3999538, 100013, 4949448), which is 7 m from where ETRS89 would take it. This is the open
  question in NOTES.md.
- **A preference can slow a chain that it doesn't change.** Register 1,000 systems, ED50 and ETRS89
  to WGS 84, Harbor and Quarry to ED50, and Pier to Quarry. Taking 100,000 points from Harbor to Pier
  took 0.1 s with no preference, and 14 s with ETRS89 preferred, by the same three shifts.
- **A published shift with a large rotation doesn't give its publisher's answer.** A turn of 20
  arcseconds about z takes (6378137, 0, 0) to x = 6378136.970. The small-angle matrix that published
  shifts assume leaves x as it was, which is 3 cm away.

### What I tried
All of it was through a caller that isn't committed.
- 300,000 routes up to flattening 0.9, with radii from 1e-300 to 1e300, mostly at or beside poles,
  the equator, antipodes and ties. All settled, were as long both ways, agreed with `geodesic_to` to
  4e-13 of the radius, and were finished from ten waypoints each to within 2e-14.
- 13,000 routes on flatter globes, up to nearly the flattest, and 600 geodesics with a limit of
  30,000. They kept to what README.md says.
- 1,500 routes, 1,500 calls of `set_out` for up to 1,000 radii, 60,000 conversions and 20,000 views,
  against a separate model in high precision. The points included the center, the axis and the
  greatest depth.
- 3,000 random registries, with shifts, refusals and preferences mixed in any order, against a
  separate model of the tie rules and of the shifts. Every chain and point matched.
- Spacings that divide a route exactly, a million legs and one more, negative zeros, bearings just
  below 0, and the three examples in README.md.

## 2027-01-07, second review, at a7c2b05
I found no wrong answer, panic or hang. The code hasn't changed, so the bug above is still open, and
I found a plainer input that's just as slow.

### Bug: two shifts that end at the hub can take a minute too
**Input.** Put every system on WGS 84's ellipsoid, give every shift the translation (1, 2, 3), and
prefer nothing. Register "Old 0" to "Old 999" and "ED50" to "WGS 84", and then "Harbor" and "Yard"
to "ED50". No system has a second way to another. Take a million Centered points from Yard to
WGS 84 by `in_system`. The chain is Yard, ED50, WGS 84.

**The right answer.** About 0.4 s, as from Harbor, which differs from Yard only in its name.
README.md only warns that a chain of more than two shifts can be slow in a large registry.

**What it did.** It took a minute. `look_at` and `route_to` from WGS 84 slow down too. It was the same
at 192f0d1, before there were preferences. The hub is at an end here, and in the middle above, so
try a fix on both.

| Old systems | Yard to WGS 84 | Harbor to WGS 84 |
|-|-|-|
| 0 | 0.36 s | 0.44 s |
| 100 | 5.6 s | 0.31 s |
| 1,000 | 61 s | 0.35 s |

### For the owner to decide
- **An angle that's only rounding looks like any other.** From WGS 84's (46.2044, 6.1432, 425), the
  point 100 m overhead has azimuth 315.7, as README.md warns. It doesn't warn that the same place,
  taken to ED50 by (-87, -98, -121) and looked at, has elevation -70.3 at a range of 2 nanometers.
- **A million waypoints take more than README.md's 150 MB if the system's name is long.** It's 147 MB
  for a name of 6 bytes, 210 MB for 42 and 1.4 GB for 600, as if a whole definition were the name.
- **Rounding adds up along a very long chain.** A round trip passed README.md's 20 nanometers at 30
  shifts of ordinary sizes, and a pole was lost after 300 equal ones, though not after 250. I doubt
  that anyone has such a chain.

### What I tried
All of it was through callers that aren't committed.
- 1.9 million routes, on the Earth and at flattenings from 1e-20 to nearly the flattest, mostly with
  hairline gaps, or at the date line, the poles or where ways begin to tie. All settled. I checked
  each against the way back, a detour, its two parts and setting out backward, and against
  `geodesic_to` where that settled. They kept to README.md's bounds.
- 700,000 round trips, directly and through a local frame, along chains of 1 to 100 shifts with turns
  of any size. None of 56,000 poles was lost.
- 300,000 nearly opposite pairs on the Earth. `geodesic_to` only refused within 76 km of the antipode.
- A chain of 100,000 shifts, and 700 systems with a shift between every pair. Each took under a second.
- 20,000 routes, views and geodesics, with empty and non-ASCII names, in optimized, development,
  JavaScript and WebAssembly builds. All four printed the same.
- Relabeling a position, forging a route or an ellipsoid, and editing a preference from outside the
  package. The compiler refused each.
- `stet release`, and README.md's first example after `stet add` in a new project. Both worked.
