# meshsweep
This package keeps a deforming triangle mesh, such as cloth or a soft body, from passing through itself
between one frame and the next. You give it the triangles, a start and an end for each vertex, and a minimum
gap. Each vertex moves in a straight line at a steady speed. Vertices are checked against faces and edges
against edges, and two such features that share no vertex are called a *pair*. To check several objects against
each other, put them in one mesh.

| Call | When to use it |
|-|-|
| [`safe_step`](#taking-a-step) | Use it to stop the whole mesh at its first contact, as a solver's line search or an editor's drag does. Its answer is proved safe. |
| [`advance`](#stopping-only-what-collides) | Use it to stop only the vertices that collide while the rest carry on, as draping or sliding needs. It's proved safe until a pair is about to meet, and tested from there. |
| [`check_crossings`](#finding-where-a-mesh-crosses-itself) | Use it when you load a mesh, and whenever anything else has moved it. The other two don't see an edge that's already through a face. |

Read the [limits](#limits) before you choose a gap.

## Taking a step
Make a project with `stet new DIR tool empty`, and in it run `stet add PATH/TO/THIS/FOLDER local/meshsweep`.
Then put this in src/main.stet, and run `stet run`. The comments show what it prints.

```stet
import local/meshsweep { Mesh, Point }
import vectors { vec3 }

fn main() {
  // A triangle lies still, while vertex 3 falls through it.
  floor: List<Point> = [vec3(-1.0, -1.0, 0.0), vec3(1.0, -1.0, 0.0), vec3(0.0, 1.0, 0.0)]
  start = floor + [vec3(0.0, 0.0, 1.0)]
  end = floor + [vec3(0.0, 0.0, -1.0)]

  mesh = Mesh([[0, 1, 2]], start.size)  // Make this once, and use it for every step.
  if mesh.check_crossings(start).outcome != :clean { panic("it may be tangled already") }

  step = mesh.safe_step(start, end, 0.2)
  Console.print("{step.outcome} at {step.fraction.to_fixed(3)}")  // contact at 0.400
  for pair in step.limits { Console.print("{pair}") }  // vertex 3 and face 0

  moved = List.filled_by(start.size, i => start[i].mix(end[i], step.fraction))
  Console.print("it stops at height {moved[3].z.to_fixed(3)}")  // it stops at height 0.200
}
```

| Field | What it says |
|-|-|
| `fraction` | This much of the step is safe, from 0 to 1, whatever the outcome. |
| `outcome` | It's `:clear` if all of the step is safe, `:contact` if features meet just after the fraction, or `:out_of_budget` if more might be safe. |
| `limits` | These pairs meet. If the budget ran out, they're the pairs that were still in doubt, and there are none if it ran out while shortlisting. |
| `too_close` | These pairs began at the gap or within it. If the budget ran out at a fraction of 0, there may be others. |
| `work` | This much of the budget was used. |

A pair is `:vertex_face(VertexFace)` or `:edge_edge(EdgeEdge)`, and `pair.vertices()` gives its four indexes.
A call fails with a `Problem` for a missing vertex, a list of the wrong length, a position that isn't finite,
a gap that's negative or not finite, or a tolerance outside 0 to 1.

A fourth argument, such as `Options { tolerance: 1e-9, budget: 50_000 }`, sets these:
- `tolerance` is how far short of a contact the fraction may be, as a share of the step. It's 1e-6 unless you
  set it. It doesn't widen the gap, so a near miss is still a miss.
- `budget` is the most tests to make, of two boxes or of one pair over one slice of time. The default is a
  million, and a thousand more for each triangle or unused vertex.
- `excuse_near_neighbors` is for [thick cloth](#thick-cloth). It's off unless you set it.

## Stopping only what collides
`advance` takes and refuses what a step does, and its default budget is four times as large. When a pair meets,
its four vertices stop for the rest of the call. The others carry on at their own speed, and may then meet what
has stopped or a triangle that's stretching.

To slide along a contact, take the normal's part out of the motion that's left, push off by a tenth of the gap,
and call again. **Without that push, [sliding sticks on a curved body](#sliding).**

```stet
import local/meshsweep { Mesh, Point }
import vectors { vec3 }

fn main() {
  // A triangle lies still, while vertex 3 comes down on it at a slant and vertex 4 falls past it.
  floor: List<Point> = [vec3(-1.0, -1.0, 0.0), vec3(1.0, -1.0, 0.0), vec3(0.0, 1.0, 0.0)]
  start = floor + [vec3(0.0, -0.5, 1.0), vec3(5.0, 0.0, 1.0)]
  end = floor + [vec3(0.0, 0.5, -1.0), vec3(5.0, 0.0, -1.0)]

  (mesh, gap) = (Mesh([[0, 1, 2]], start.size), 0.2)
  landed = mesh.advance(start, end, gap)
  var remaining = List.filled_by(end.size, i => end[i] - landed.positions[i])
  for contact in landed.contacts {
    Console.print("{contact.pair} at {contact.time.to_fixed(3)}")  // vertex 3 and face 0 at 0.400

    // The face lies still, so only the vertex has to change course.
    :vertex_face(pair) = contact.pair else continue
    normal = contact.normal else continue
    way = remaining[pair.vertex]
    remaining[pair.vertex] = way + normal * max(0.1 * gap - way.dot(normal), 0.0)
  }

  targets = List.filled_by(end.size, i => landed.positions[i] + remaining[i])
  slid = mesh.advance(landed.positions, targets, gap)
  Console.print("{slid.outcome}, at y = {slid.positions[3].y.to_fixed(3)}")  // clear, at y = 0.500
}
```

If both features move, the motion to mend is the first point's less the second's, and `weights` blends each of
those from its vertices'. A slide can meet something else, so repeat it a few times. demo/main.stet drapes a
cloth on a tent, and slides a bead down its flat side.

| Field | What it says |
|-|-|
| `fractions` | Each is the time of a vertex's first contact, even if it wasn't moving, or else 1. |
| `positions` | Each vertex is here at its fraction. That's exactly its end at 1, and exactly its start at 0 or if it wasn't moving. |
| `outcome` | It's `:clear` if there was no contact, `:contact`, or `:out_of_budget`. With that, every vertex that had no contact gets one safe time as its fraction, and the contacts before then are listed. |
| `contacts` | Each pair that met is here once, in order of time, and then as a step orders pairs: vertex-face before edge-edge, and each kind by its indexes. |
| `too_close`, `work` | These are as in a step. |

**A straight blend from `start` to `positions` isn't the path that was checked,** and may pass through something.
To draw the time `t` in between, put each vertex at `start[i].mix(end[i], min(t, fractions[i]))`.

A `Contact` has its `pair` and `time`, and these, which are measured at `positions`:

| Field | What it says |
|-|-|
| `points`, `distance` | These are the nearest points of the vertex and the face, or of the first edge and the second, and how far apart they are. If several are equally near, any two are given. |
| `weights` | There's one for each of `pair.vertices()`. A feature's are from 0 to 1, add up to 1, and blend its vertices into its point. |
| `normal` | This unit vector points from the second point toward the first. It's none if the pair began touching, or within rounding of that. |

A vertex stops up to the tolerance early, and a pair that was about to meet within that time may be a contact too.
Whether a pair is too close or touching, and its allowance for rounding, go by how it began the call.

## Finding where a mesh crosses itself
A crossing is an edge and a face that share no vertex and have a point in common. There's no gap. Touching
counts, as along an unwelded seam, and so does overlap in one plane. A step may call such a mesh `:clear`.

```stet
import local/meshsweep { Mesh, Point }
import vectors { vec3 }

fn main() {
  // The second triangle's tip is through the first.
  floor: List<Point> = [vec3(-1.0, -1.0, 0.0), vec3(1.0, -1.0, 0.0), vec3(0.0, 1.0, 0.0)]
  positions = floor + [vec3(0.0, 0.0, -0.5), vec3(0.0, 0.1, 0.5), vec3(0.1, -0.1, 0.5)]

  check = Mesh([[0, 1, 2], [3, 4, 5]], positions.size).check_crossings(positions)
  match check.outcome {
    :clean => Console.print("it doesn't cross itself")
    :crossed => Console.print("it crosses itself at:")
    :out_of_budget => Console.print("the check didn't finish, and so far found:")
  }

  for pair in check.crossings { Console.print("{pair}") }  // edge 3-4 and face 0, then edge 3-5
}
```

Each crossing is an `EdgeFace`, with `edge.low`, `edge.high`, `face` and `corners`, and they're ordered by the
first three of those. A check that ran out of budget may have missed some, even if it lists none. Positions are
refused as in a step. A second argument, such as `budget: 50_000`, replaces a step's default budget, and `work`
says how much was used.

## Thick cloth
If the gap is about as wide as your triangles, each vertex is too close to the faces just beyond its own.
**Turn on `excuse_near_neighbors` when a mesh lists its own features as too close just by lying there, or when
they stop it from shrinking or bending.**

```stet
import local/meshsweep { Mesh, Options, Point }
import vectors { vec3 }

fn main() {
  // A strip is half as wide as the gap, and gets narrower.
  base: List<Point> = [vec3(0.0, 0.0, 0.0), vec3(1.0, 0.0, 0.0)]
  start = base + [vec3(1.0, 0.05, 0.0), vec3(0.0, 0.05, 0.0)]
  end = base + [vec3(1.0, 0.02, 0.0), vec3(0.0, 0.02, 0.0)]

  mesh = Mesh([[0, 1, 2], [0, 2, 3]], start.size)
  stuck = mesh.safe_step(start, end, 0.1)
  Console.print("{stuck.outcome}, with {stuck.too_close.size} too close")  // contact, with 3 too close

  options = Options { excuse_near_neighbors: true }
  step = mesh.safe_step(start, end, 0.1, options)
  Console.print("{step.outcome}, with {step.too_close.size} too close")  // clear, with 0 too close
  Console.print("{mesh.advance(start, end, 0.1, options).positions == end}")  // true
}
```

Two features are near neighbors if one edge of the mesh joins a vertex of one to a vertex of the other. That goes
by index, never by position. A path of two edges isn't enough, and a loose vertex is no one's neighbor. **Near
neighbors then keep a hundredth of the gap,** and all the usual rules hold for them with that as their gap. Every
other pair keeps all of it. The default budgets cover one thick sheet landing on another all at once.

## Limits
What stops a step here stops only the pair's own vertices in an advance.

### The gap
- **A pair that began too close may hold its distance or part, but it stops the step if it would close in.** So
  keep the gap below the spacing of the mesh's own features, or the mesh won't be able to shrink or turn. Start
  things outside the gap, or they won't be able to slide from one face to the next.
- **On a grid of squares that are each cut in two, the gap has to be below half of a square's diagonal,** or below
  all of it if you excuse near neighbors. Leave room for the sheet to shrink and bend. With squares of side 0.02
  and near neighbors excused, the limit is 0.0283, or 0.0254 if the sheet is to shrink by a tenth. For a larger
  gap, use a coarser mesh.
- **A pair that began touching stops the step at 0,** since nothing says which side it belongs on. Use a gap
  above 0 if you'll step again from where you stop.

### Sliding
**Sliding sticks on a curved body** if you only take out the normal's part, because what's left right at the gap
meets the next face or edge almost at once. In one trial of a cloth on a dome, after 15 frames half of the vertices moved under 40% of
their way. When each contact also pushed off by a tenth of the gap, nine in ten moved 96% or more.

### Crossings
Safe steps and advances keep a mesh from crossing itself only if it didn't to begin with, and there's one exception.
A triangle such as `[2, 2, 2]` is a point, and both calls let it land on the far edge of one of vertex 2's other
triangles, by squashing that to a line. The check lists that as a crossing.

### Rounding
A pair's allowance for rounding is 1e-13 of its largest coordinate, or of 3e-308 if that's more.
- **Rounding errs early.** A pair that's outside the gap by up to its allowance may count as meeting, and an edge
  and a face that are apart by that much may be listed as crossing.
- **Pushing on a contact wears the gap down.** A pair that began too close may close in by its allowance on each
  call. It never touches, but once it's within its allowance of that, it may stop every step at 0. At coordinates
  of 1e6, 35,000 pushes wear a gap of 0.001 down to 4e-8. At coordinates of 1000, near neighbors' hundredth of a
  gap of 0.1 lasts at least ten million. So keep the mesh near the origin, and the gap far above 1e-11 of your
  coordinates.
- **Rounding can split a tie.** In an advance, pairs that meet at the same instant are all contacts so long as
  rounding shifts them by less than a quarter of the tolerance.

### The budget
**If the budget runs out at a fraction of 0, the same call will never get further.** Ask for a shorter step, or set
a larger budget. Thousands of triangles around one vertex need a larger one.

A call's work grows with the mesh and with the contacts, and not with their product, whichever way things move.
**The exception is a thin stack at a slant.** Boxes are lined up with the axes, so a triangle at a slant is tested
against every layer within its own width. A stack that faces along x, y or z spends little, however thin it is.
At 45 degrees, these run out of a step's default budget:

| What runs out | Roughly when |
|-|-|
| A stack of large squares, in a step or a check | It has over 400 squares within the width of one. 100 are fine, and 1,000 aren't. |
| A stack of finer sheets, likewise | It has over 100 layers within the width of one triangle. |
| A stack that's pressed flat | It has about ten fine sheets, or 100 large squares, which all come within that width before any meet. |
| A sheet that slides along another | It's within a triangle's width of the other, and slides over 20 such widths in one call. |

The answer says that it ran out, and is still safe. **Turn the scene so that the stack faces along an axis,** and
turn the answer back. If you can't, set a larger budget, in which twice the layers need four times as much. Shorter
steps help a slide, and triangles that are narrower than the stack is thick help one that lies still.

### Time
A call uses one core. On a small cloud machine, a step of two close sheets with 90,000 triangles in all takes about
0.3 s if they don't meet or meet at one place, and 1 s if they meet everywhere at once. A million triangles take
about 12 times as long. An advance in which nothing meets takes as long as a step, and a check of a clean mesh takes
as long as a step in which nothing moves. Draping a cloth on a dome, with 90,000 triangles and 24,000 contacts, takes
about 5 s, or 11 s at a slant. Excusing near neighbors often saves much time where they were in the way, and adds
about a fifth where they weren't.

The budget doesn't count building the tree of boxes, which takes about as long as sorting the triangles a few times.
Nor does it count refitting that tree, which adds a small share to a long call, or measuring each contact.

## What's proved, and what's tested
A pair's gap here is the one that you gave, or a hundredth of that for near neighbors that you excuse. Finding near
neighbors from your triangles is proved too.

### Proved of all three calls
- No pair or crossing can be made from features that share a vertex, so none is tested or reported.
- No list in an answer has anything twice. Each entry of `limits`, `too_close` and `crossings` is your mesh's own,
  with the `corners` of the triangle that its `face` names.
- `work` is the number of tests that were made, and is within the budget. `:out_of_budget` only comes once at least
  half of that is used, or all of it in a check.
- Input is refused exactly when it's bad in one of the ways above.

### Proved of a step
- **The fraction is never later than a real collision,** whatever the outcome. Up to the fraction, each pair stays
  more than its gap apart, or if it's in `too_close`, doesn't touch. That includes rounding.
- A pair that isn't in `too_close` began outside its gap, unless the budget ran out at a fraction of 0.
- The fraction is from 0 to 1, and is 1 exactly when the outcome is `:clear`. A clear step has no limits, and a
  contact has some.

### Proved of an advance
- **It's as safe as a step until some pair is about to meet,** and no vertex stops before then. So it's safe throughout
  if nothing is on course to meet, whatever the budget. **That it stops and lists the pairs that do meet, even the
  first, is only tested.** So a step's `:clear` is proved safe, but an advance's isn't.
- A pair that isn't in `too_close` began outside its gap, unless the budget ran out with every fraction at 0.
- Each position is its vertex's start blended toward its end by its fraction, which is from 0 to 1. It's exact at
  either end, or if the vertex wasn't moving.
- The contacts are in order, and no vertex's fraction is later than one that it's in. Unless the budget ran out, each
  fraction below 1 is the time of such a contact, and the outcome is `:clear` exactly when none is listed.

### Proved of a check for crossings
- **If it finishes, it lists every crossing,** in order, at any size of coordinates. Each edge and face that it leaves
  out, and that share no vertex, have a plane between them.
- `:clean` comes with an empty list, and `:crossed` never does.

### Where the proofs stop
- The rules about the gap are proved for a gap and coordinates of up to 1e20. They leave out a pair if each of its
  features has a vertex that stays within 1e-20 of the origin. An advance's positions aren't covered where an end less
  its start is too large for a float. Those other sizes are only tested.
- "Apart" is proved as three inequalities in floats, for each slice of time, which put a plane between the features with
  room to spare. That those cover every instant, their own rounding and yours is a short argument by hand, in
  parting.stet. So is the rounding in a check for crossings.
- It's proved that each pair in `too_close`, and each that a step blames for a contact, is that close by the package's
  own cautious estimate. That it really is that close is only tested.
- The proof counts the search's tests as calls of one helper. That none goes around it is only tested. Nothing is proved
  about time or memory.
- The proofs are about calls that return. Some things are checked on every call instead: that building the tree lost no
  box, that an advance's stops come in order of time, that a plane's direction isn't too long, and some indexes and sums.

### Only tested
- You aren't stopped for nothing. A blamed pair really meets, a near miss is a miss, rounding costs no more than its
  allowance, and `:out_of_budget` only comes when the budget was too small.
- `limits` has every pair that meets first.
- A pair that began too close gets no closer, beyond rounding. One that was stopped can part again, unless it began
  touching, or its gap is 0 or worn down.
- Once any pair meets in an advance, it's stopped and listed, and near neighbors are still excused. No pair comes within
  its gap, or if it began too close, gets closer than it began the call.
- An advance's contacts are your mesh's own pairs, would really have met, and include all that tie. Their points,
  weights and normals are right.
- Each edge and face that a check lists really cross, but for rounding. A check that runs out lists all that it had found.
- A mesh that a check calls clean is still clean after safe steps and advances, but for the exception above.
- A grid allows as large a gap as the limits say, and work grows as they say. Unused vertices spend none of the budget on
  each other.

The tests plant collisions at known times and at every size of float, judge random and degenerate meshes by exact
arithmetic, and compare an advance with a slow model. To run the proofs and the tests, use `stet prove --thorough` and
`stet test --thorough --scripts`. AGENTS.md says how the code works and where everything is.
