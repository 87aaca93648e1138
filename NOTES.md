# Notes

## Open questions about the spec
- **Should a step guard a triangle that names one vertex three times?** With faces `[0, 1, 2]` and
  `[2, 2, 2]`, vertex 2 can land on edge 0-1 in a `:clear` step, since rule 4 keeps it from being
  tested against its own triangle. That edge and face 1 then cross, which breaks rule 9. Stopping it
  would change a step's answers and need a third kind of pair, and not listing it would break rule 8.
  So the step allows it and the check lists it. It takes a triangle that's squashed to a line.

## Rules that must always hold
1. If I move by the safe fraction, no pair comes within the gap on the way, rounding included. A pair
   that began within it gets no closer, beyond rounding, and never touches.
2. I'm not stopped for nothing: each pair that's blamed for a contact really has one, within the
   tolerance after the safe fraction.
3. A call never does more work than my budget. If that runs out, a step is still safe and says so, and
   a check for crossings never looks like one that found the mesh clean.
4. Features that share a vertex are never tested against each other, or reported.
5. No list in the answer has a pair twice.
6. Every pair that began too close is reported, unless the budget ran out at a fraction of 0.
7. Input that makes no sense, such as a NaN or a missing vertex, is refused and never called safe.
8. A check that finishes lists every crossing, once. No check lists anything else, beyond rounding.
9. A mesh that doesn't cross itself still doesn't after I move it by a safe fraction. The one
   exception is in the question above.

## Other rules
- A crossing is an edge and a face that share no vertex and have a point in common. Touching counts,
  and so does overlap in one plane. There's no gap.
- A check may list an edge and a face that are apart by up to 1e-13 of their largest coordinate, and
  never lists any that are farther apart.
- Crossings are ordered by the edge's lower vertex, then its higher one, then the face. A check that
  ran out lists those that it had found, in that order too.
- A check has a step's default budget, and refuses positions as a step does. On a large mesh that
  doesn't cross itself, it takes about as long as a step, or less.
- A step doesn't look for crossings, so it can be `:clear` for a mesh that has some.
- A pair that began too close may hold its distance or part, even out of the gap and back. It stops
  the step if it would be closer than it began, and stops it at 0 if it began touching.
- Exactly one gap apart is too close.
- The rule on being too close is for each pair. A pair that began outside the gap never comes within
  it, even where that stops something from sliding or turning.
- Rounding may wear a too-close pair's distance down over many calls, though it never touches.
- "At most once" means once in each list, so a too-close pair that closes in is in both.
- The default budget needn't cover thousands of triangles around one vertex, so long as the answer
  says that it ran out.
- A vertex that no triangle uses is still checked against the faces in a step. It's never checked
  against another such vertex, and no work is spent on the two. It has no edge, so it's in no crossing.
- A triangle may name a vertex twice, or have no area. It's then the segment or point that it covers.
- A triangle that's listed twice is two faces, each reported by its own index. Its edges count once.
- Features are neighbors by index. Two vertices at one position, as along an unwelded seam, are touching.
