# Notes

## Open questions about the spec
- **What should a pair that's already too close do to the step?** The spec lists such pairs apart
  from the ones that limit it. Stopping at 0 would freeze the mesh for good, and ignoring them would
  let them pass through each other. So they may hold their distance or part, and they stop the step
  as soon as they'd be closer than they began. A pair that begins in actual contact stops it at 0.
- **Is a pair exactly one gap apart too close?** Here it is, so that with a gap of 0, touching counts.
- **Should a mesh that begins with an edge through a face be reported?** The spec names only
  vertex-face and edge-edge pairs, and such a mesh can have all of those far apart. It isn't reported.

## Rules that must always hold
1. If I move by the safe fraction, no pair comes within the gap on the way, rounding included. A pair
   that began within it gets no closer, beyond rounding, and never touches.
2. I'm not stopped for nothing: each pair that's blamed for a contact really has one, within the
   tolerance after the safe fraction.
3. A call never does more work than my budget. If that runs out, the answer is still safe, and says so.
4. Features that share a vertex are never tested against each other, or reported.
5. No list in the answer has a pair twice.
6. Every pair that began too close is reported, unless the budget ran out at a fraction of 0.
7. Input that makes no sense, such as a NaN or a missing vertex, is refused and never called safe.

## Other rules
- A vertex that no triangle uses is still checked against the faces. It's never checked against
  another such vertex, and no work is spent on the two.
- A triangle may name a vertex twice, or have no area. It's then the segment or point that it covers.
- A triangle that's listed twice is two faces, each reported by its own index. Its edges count once.
- Features are neighbors by index. Two vertices at one position, as along an unwelded seam, are touching.
