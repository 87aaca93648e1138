# Notes

## Open questions about the spec
- **Does the limit on thin stacks at a slant cover those that move?** The ticket allows it for one that
  lies still. The same boxes make a slanted stack run out when it's pressed flat, or when one layer slides
  far along another, so I've counted those in the limit, and README.md gives them. Mending all three needs
  boxes that turn with the surface.
- **Must an advance give the same answer as before, even within rounding?** I've taken it that it needn't.
  If one of a pair's vertices is some 100,000 times as far out as the rest, its allowance for rounding is
  wide, and after a stop it may now meet earlier within that. What it stops can then change later contacts.

## Rules that must always hold
1. If I move by the safe fraction, no pair comes within the gap on the way, rounding included. A pair
   that began within it gets no closer, beyond rounding, and never touches.
2. I'm not stopped for nothing: each pair that's blamed for a contact really has one, within the
   tolerance after the safe fraction.
3. A call never does more work than my budget. If that runs out, a step or an advance is still safe and
   says so, and a check for crossings never looks like one that found the mesh clean.
4. Features that share a vertex are never tested against each other, or reported.
5. No list in the answer has a pair twice.
6. Every pair that began too close is reported, unless the budget ran out at a fraction of 0.
7. Input that makes no sense, such as a NaN or a missing vertex, is refused and never called safe.
8. A check that finishes lists every crossing, once. No check lists anything else, beyond rounding.
9. A mesh that doesn't cross itself still doesn't after I move it by a safe fraction, or to the
   positions that an advance returns. The one exception is the limit on `[2, 2, 2]`, below.
10. If each vertex moves until its fraction in an advance and then stays, rule 1 holds at every
    instant, whatever the outcome. What's too close or touching, and the allowance for rounding, go by
    how the pair began the call, however many stops there are.
11. In an advance, no vertex stops for nothing. Unless the budget ran out, it's in a listed contact at
    its fraction, and that pair would really have met within the tolerance.
12. With `excuse_near_neighbors` on, "the gap" in these rules is a hundredth of mine for near neighbors.
    Every other pair keeps the whole gap. With it off, as it is unless I set it, all do.
13. A pair that was stopped can part again, unless it began touching, or its gap is 0 or worn down to
    rounding.

## Other rules
- Two features are near neighbors if one edge of the mesh joins a vertex of one to a vertex of the other.
  That goes by index. A path of two edges isn't enough, and a loose vertex is no one's neighbor.
- Near neighbors that are excused follow all the usual rules with their own gap, including those on
  being too close and on rounding.
- Excusing near neighbors takes about as long as not, or less, on a large mesh. It changes no refusal,
  default budget or check for crossings.
- It's a known limit that neither a step nor an advance guards a triangle that names one vertex three
  times against that vertex's own triangles. With faces `[0, 1, 2]` and `[2, 2, 2]`, vertex 2 can land
  on edge 0-1, since rule 4 keeps it from being tested against face 0. A check lists that crossing.
- An advance takes and refuses what a step does. When a pair would stop a step, its four vertices stop
  for the rest of the call, and the others carry on and can meet them.
- The tolerance decides what counts as the same instant, in an advance as in a step's `limits`. A pair
  that was about to meet, within the tolerance after one of its vertices stops, may be a contact too. So
  a coarse tolerance can stop more vertices, and one that's finer than rounding can split a tie.
- A vertex's fraction is the time of its first contact, even if it wasn't moving, or else 1. Its
  position is exactly the end at 1, and exactly the start at 0 or if it wasn't moving.
- If an advance runs out of budget, every vertex that has had no contact gets one safe fraction, even
  if it wasn't moving. All earlier contacts are listed, and some at that very time may be missing.
- Contacts are ordered by time, and then as a step orders pairs. One that a stop causes at once has
  the same time as that stop.
- A contact's points, weights, distance and normal are measured at the returned positions. It has no
  normal if it began touching, which as in a step includes being within rounding of that.
- A step's or an advance's work grows with the mesh and with the contacts, and not with their product,
  whichever way things move, but for README.md's limit on thin stacks at a slant. When nothing meets, an
  advance takes about as long as a step.
- A crossing is an edge and a face that share no vertex and have a point in common. Touching counts,
  and so does overlap in one plane. There's no gap.
- A check may list an edge and a face that are apart by up to 1e-13 of their largest coordinate, and
  never lists any that are farther apart.
- Crossings are ordered by the edge's lower vertex, then its higher one, then the face. A check that
  ran out lists those that it had found, in that order too.
- A check has a step's default budget, and refuses positions as a step does. On a large mesh that
  doesn't cross itself, it takes about as long as a step, or less.
- A step doesn't look for crossings, so it can be `:clear` for a mesh that has some.
- A pair that began too close may hold its distance or part, even out of the gap and back. It stops
  the step if it would be closer than it began, and stops it at 0 if it began touching.
- One that closes in slowly is stopped once it has used its allowance for rounding, which may be just after 0.
- Exactly one gap apart is too close.
- The rule on being too close is for each pair. A pair that began outside the gap never comes within
  it, even where that stops something from sliding or turning.
- Rounding may wear a too-close pair's distance down over many calls, though it never touches.
- "At most once" means once in each list, so a too-close pair that closes in is in both.
- The default budget needn't cover thousands of triangles around one vertex, so long as the answer
  says that it ran out.
- A vertex that no triangle uses is still checked against the faces in a step. It's never checked
  against another such vertex, and no work is spent on the two. It has no edge, so it's in no crossing.
- A triangle may name a vertex twice, or have no area. It's then the segment or point that it covers.
- A triangle that's listed twice is two faces, each reported by its own index. Its edges count once.
- Features are neighbors by index. Two vertices at one position, as along an unwelded seam, are touching.
