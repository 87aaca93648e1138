# Notes

## Open questions about the spec
- **What should a pair that's already too close do to the step?** The spec lists such pairs apart
  from the ones that limit it. Stopping at 0 would freeze the mesh for good, and ignoring them would
  let them pass through each other. So they may hold their distance or part, and they stop the step
  as soon as they'd be closer than they began. A pair that begins in actual contact stops it at 0.
  Such a pair may also part beyond the gap and come back inside it, in one step.
- **Should something that rests within the gap be able to slide?** The rule above is for each pair,
  so a vertex at or within the gap is stopped by the next face of a flat floor. And a mesh with a
  too-close pair of its own can't turn, since straight paths shrink it a little on the way. The other
  way is to hold a feature only to the least distance that it began at from anything.
- **May rounding wear the gap away over many steps?** A too-close pair may close in by the allowance
  for rounding on every call. At coordinates of 1e6, pushing on a contact 35,000 times takes a gap of
  0.001 down to 4e-8, though they never touch. With no allowance, such a pair couldn't slide.
- **Is a pair exactly one gap apart too close?** Here it is, so that with a gap of 0, touching counts.
- **Should a mesh that begins with an edge through a face be reported?** The spec names only
  vertex-face and edge-edge pairs, and such a mesh can have all of those far apart. It isn't reported,
  and the step can be `:clear`. Reporting it would need a third kind of pair.
- **Does "each pair is reported at most once" mean once in each list?** Here it does, so a too-close
  pair that closes in is in both `too_close` and `limits`. Otherwise one list would be incomplete.
- **Should the default budget cover any mesh that lies still?** It doesn't cover over 2,000 or so
  triangles around one vertex, as in a fine cone or an index list that's padded with `[0, 0, 0]`. That
  gives `:out_of_budget` at 0 on every step, until the caller sets a larger budget.

## Rules that must always hold
1. If I move by the safe fraction, no pair comes within the gap on the way, rounding included. A pair
   that began within it gets no closer, beyond rounding, and never touches.
2. I'm not stopped for nothing: each pair that's blamed for a contact really has one, within the
   tolerance after the safe fraction.
3. A call never does more work than my budget. If that runs out, the answer is still safe, and says so.
4. Features that share a vertex are never tested against each other, or reported.
5. No list in the answer has a pair twice.
6. Every pair that began too close is reported, unless the budget ran out at a fraction of 0.
7. Input that makes no sense, such as a NaN or a missing vertex, is refused and never called safe.

## Other rules
- A vertex that no triangle uses is still checked against the faces. It's never checked against
  another such vertex, and no work is spent on the two.
- A triangle may name a vertex twice, or have no area. It's then the segment or point that it covers.
- A triangle that's listed twice is two faces, each reported by its own index. Its edges count once.
- Features are neighbors by index. Two vertices at one position, as along an unwelded seam, are touching.
