# ellipsoid
A Stet package for positions on a flattened globe. SPEC.md describes it.
