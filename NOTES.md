# Notes

## Open questions
- **Does "Vincenty" mean his series, or his iteration?** The series are only accurate on a nearly
  round globe, and the spec says "any flattened globe". So the package runs his iteration, and
  works out the integrals that his series stand for.
- **What is a shift?** The spec doesn't say. Here it is a translation, a rotation and a change of
  scale of the centered coordinates (a Helmert transformation), and it works in both directions.

## Rules that must always hold
1. Two positions in different reference systems are never compared, unless shifts that I
   registered connect the systems. If they do, I'm not turned away.
2. No chain of my shifts is shorter than the one that's used.
3. I'm never handed the last guess of an iteration that didn't settle within its limit.
4. A point on the polar axis has longitude zero.
5. Every result says which reference system it's in, and none holds a NaN or an infinity.
6. Converting a position to another form or system, and back, leaves it where it was.
7. A surface distance is that of the shortest way, however flat my globe is.
