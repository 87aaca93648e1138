# Notes

## Rules that must always hold
The tests cite these by number. With `excuse_near_neighbors` on, "the gap" in them is a hundredth of
mine for near neighbors, and all of it for every other pair.

1. No pair comes within the gap at any instant, rounding included, if I move by a step's fraction, or
   move each vertex until its fraction in an advance and then leave it there. A pair that began within
   the gap gets no closer, beyond rounding, and never touches. What's too close or touching, and the
   allowance for rounding, go by how the pair began the call, however many stops there are.
2. Nothing is stopped for nothing. Each pair that's blamed for a contact really would have met within the
   tolerance. Unless the budget ran out, each vertex that an advance stops is in a listed contact at its
   fraction.
3. A call never does more work than my budget. If that runs out, a step or an advance is still safe and
   says so, and a check for crossings never looks like one that found the mesh clean.
4. Features that share a vertex are never tested against each other, or reported.
5. No list in the answer has a pair twice. A too-close pair that closes in is once in each of two lists.
6. Every pair that began too close is reported, unless the budget ran out at a fraction of 0.
7. Input that makes no sense, such as a NaN or a missing vertex, is refused and never called safe.
8. A check that finishes lists every crossing. No check lists anything else, beyond rounding.
9. A mesh that doesn't cross itself still doesn't after I move it by a safe fraction, or to the
   positions that an advance returns. The one exception is README.md's limit on a triangle that names
   one vertex three times.
10. A pair that was stopped can part again, unless it began touching, or its gap is 0 or worn down to
    rounding.

## Other rules
SPEC.md and README.md give the rest.

- A pair that began too close may leave the gap and come back within one call, as far as the distance
  that it began at. One that closes in slowly is stopped once it has used its allowance for rounding,
  which may be just after 0.
- The rule on being too close is for each pair. A pair that began outside the gap never comes within
  it, even where that stops something from sliding or turning.
- The tolerance decides what counts as the same instant, in a step's `limits` as in an advance. So a
  coarse one can stop more vertices, and one that's finer than rounding can split a tie.
- A contact that a stop causes at once has the same time as that stop.
- If an advance runs out of budget, a vertex that has had no contact gets the safe time even if it wasn't
  moving, and some contacts at that very time may be missing.
- A vertex that no triangle uses is checked against the faces, and never against another such vertex. It
  has no edge, so it's in no crossing.
- A triangle may name a vertex twice, or have no area. It's then the segment or point that it covers.
- A triangle that's listed twice is two faces, each reported by its own index. Its edges count once.
- Features share a vertex by index. Two vertices at one position, as along an unwelded seam, are touching.
