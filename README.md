# meshsweep
Finds how much of a step a deforming triangle mesh can take before it collides with itself. Give it
triangles, a start and an end for each vertex, and a minimum gap. It checks vertices against faces
and edges against edges, with every vertex moving in a straight line at a steady speed. It can
also stop just the vertices that collide, and tell you where a mesh already crosses itself.

Add it to your project with `stet add PATH/TO/THIS/FOLDER local/meshsweep`, and then:

```stet
import local/meshsweep { Mesh, Point }
import vectors { vec3 }

fn main() {
  // A triangle lies still, while vertex 3 falls through it.
  floor: List<Point> = [vec3(-1.0, -1.0, 0.0), vec3(1.0, -1.0, 0.0), vec3(0.0, 1.0, 0.0)]
  start = floor + [vec3(0.0, 0.0, 1.0)]
  end = floor + [vec3(0.0, 0.0, -1.0)]

  mesh = Mesh([[0, 1, 2]], start.size)  // Make this once, and use it for every step.
  if mesh.check_crossings(start).outcome != :clean { panic("it may be tangled already") }

  step = mesh.safe_step(start, end, 0.2)
  Console.print("{step.outcome} at {step.fraction.to_fixed(3)}")  // contact at 0.400
  for pair in step.limits { Console.print("{pair}") }  // vertex 3 and face 0

  moved = List.filled_by(start.size, i => start[i].mix(end[i], step.fraction))
  Console.print("it stops at height {moved[3].z.to_fixed(3)}")  // it stops at height 0.200
}
```

To check several objects against each other, put them in one mesh.

## The answer
| Field | What it says |
|-|-|
| `fraction` | How much of the step is safe, from 0 to 1. It's safe whatever the outcome. |
| `outcome` | `:clear` if all of it is, `:contact` if features meet just after the fraction, or `:out_of_budget` if more might be safe. |
| `limits` | The pairs that meet. If the budget ran out, the pairs that were still in doubt, or no pairs if it ran out while shortlisting. |
| `too_close` | The pairs that began at the gap or within it. If the budget ran out at a fraction of 0, there may be others. |
| `work` | How much of the budget was used. |

A pair is `:vertex_face(VertexFace)` or `:edge_edge(EdgeEdge)`, and `pair.vertices()` gives its four
indexes. A missing vertex, a list of the wrong length, a position that isn't finite, or a gap or
tolerance that's out of range fails with a `Problem`.

A fourth argument, such as `Options { tolerance: 1e-9, budget: 50_000 }`, sets these:
- `tolerance` is how far short of a contact the fraction may be, as a share of the step. It's 1e-6
  unless you set it. It doesn't widen the gap, so a near miss is still a miss.
- `budget` is the most tests to make: of two nodes in the tree of boxes, of two triangles whose boxes
  overlap (or a triangle and an unused vertex), or of one pair over one slice of time. The default is
  a million, and a thousand more for each triangle or unused vertex. Building the tree isn't
  counted, and takes about as long as sorting the triangles a few times. Nor is refitting it, which adds
  a small share to a long call. [Thin stacks at a slant](#thin-stacks-at-a-slant) can need a larger budget.
- `excuse_near_neighbors` is for [thick cloth](#thick-cloth). It's off unless you set it.

## Stopping only what collides
A step stops the whole mesh at its first contact. `advance` takes and refuses the same things, but
when a pair meets, only its four vertices stop. They stay there for the rest of the call, while the
others carry on at their own speed, and may then meet what has stopped or a triangle that's stretching.

To slide along a contact, take the normal's part out of the motion that's left, and call again:

```stet
import local/meshsweep { Mesh, Point }
import vectors { vec3 }

fn main() {
  // A triangle lies still, while vertex 3 comes down on it at a slant and vertex 4 falls past it.
  floor: List<Point> = [vec3(-1.0, -1.0, 0.0), vec3(1.0, -1.0, 0.0), vec3(0.0, 1.0, 0.0)]
  start = floor + [vec3(0.0, -0.5, 1.0), vec3(5.0, 0.0, 1.0)]
  end = floor + [vec3(0.0, 0.5, -1.0), vec3(5.0, 0.0, -1.0)]

  mesh = Mesh([[0, 1, 2]], start.size)
  landed = mesh.advance(start, end, 0.2)
  var remaining = List.filled_by(end.size, i => end[i] - landed.positions[i])
  for contact in landed.contacts {
    Console.print("{contact.pair} at {contact.time.to_fixed(3)}")  // vertex 3 and face 0 at 0.400

    // The face lies still, so only the vertex has to change course.
    :vertex_face(pair) = contact.pair else continue
    normal = contact.normal else continue
    way = remaining[pair.vertex]
    remaining[pair.vertex] = way - normal * min(way.dot(normal), 0.0)
  }

  targets = List.filled_by(end.size, i => landed.positions[i] + remaining[i])
  slid = mesh.advance(landed.positions, targets, 0.2)
  Console.print("{slid.outcome}, at y = {slid.positions[3].y.to_fixed(3)}")  // clear, at y = 0.500
}
```

If both features move, the motion to mend is the first point's less the second's, and `weights` blends
each of those from its vertices'. A slide can meet something else, so repeat it a few times.
demo/main.stet drapes a cloth on a tent in one advance, and slides a bead down it.

**A straight blend from `start` to `positions` isn't the path that was checked,** and may pass through
something. To draw or sample the time `t` in between, put each vertex at
`start[i].mix(end[i], min(t, fractions[i]))`.

| Field | What it says |
|-|-|
| `fractions` | For each vertex, the time of its first contact, even if it wasn't moving, or else 1. |
| `positions` | Where each vertex is then. It's exactly the end at 1, and exactly the start at 0 or if the vertex wasn't moving. |
| `outcome` | `:clear` if there was no contact, `:contact`, or `:out_of_budget`. With that, every vertex that had no contact gets one safe time as its fraction, and the contacts before then are listed. |
| `contacts` | Each pair that met, once, by time and then as a step orders pairs. |
| `too_close`, `work` | As in a step. |

A `Contact` has its `pair` and `time`, and these, which are measured at `positions`:

| Field | What it says |
|-|-|
| `points` | The nearest point on each feature: the vertex and then the face, or the first edge and then the second. If several are equally near, it's any two of them. |
| `distance` | How far apart those are. |
| `weights` | One for each of `pair.vertices()`. A feature's are from 0 to 1, add up to 1, and blend its vertices into its point. |
| `normal` | A unit vector from the second point toward the first. It's none if the pair began touching, or within rounding of that. |

The options are a step's, and the default budget is four times as large. A vertex stops up to the
tolerance early, and a pair that was about to meet within that time may be a contact too. Pairs that
meet at the same instant are all contacts, so long as rounding shifts them by less than a quarter of
the tolerance. Whether a pair is too close or touching, and its allowance for rounding, go by how it
began the call, however many stops there are.

## Thick cloth
If the gap is about as wide as your triangles, each vertex is too close to the faces just beyond its own.
**Turn on `excuse_near_neighbors` when a mesh lists its own features as too close just by lying there,
or when they stop it from shrinking or bending.** It works for steps and advances:

```stet
import local/meshsweep { Mesh, Options, Point }
import vectors { vec3 }

fn main() {
  // A strip is half as wide as the gap, and gets narrower.
  base: List<Point> = [vec3(0.0, 0.0, 0.0), vec3(1.0, 0.0, 0.0)]
  start = base + [vec3(1.0, 0.05, 0.0), vec3(0.0, 0.05, 0.0)]
  end = base + [vec3(1.0, 0.02, 0.0), vec3(0.0, 0.02, 0.0)]

  mesh = Mesh([[0, 1, 2], [0, 2, 3]], start.size)
  stuck = mesh.safe_step(start, end, 0.1)
  Console.print("{stuck.outcome}, with {stuck.too_close.size} too close")  // contact, with 3 too close

  options = Options { excuse_near_neighbors: true }
  step = mesh.safe_step(start, end, 0.1, options)
  Console.print("{step.outcome}, with {step.too_close.size} too close")  // clear, with 0 too close
  Console.print("{mesh.advance(start, end, 0.1, options).positions == end}")  // true
}
```

Two features are near neighbors if one edge of the mesh joins a vertex of one to a vertex of the other.
That goes by index, never by position. A path of two edges isn't enough, and a loose vertex is no one's
neighbor. **Near neighbors then keep a hundredth of the gap,** and every other pair keeps all of it. All the
usual rules hold for them with that as their gap. So they're stopped at it and can part again, and if they
began within it, they're listed as too close and may not close in.

**On a grid of squares that are each cut in two, the gap can then be anything below a square's diagonal,**
which is 1.41 times its side. With the option off, it has to be below half of that. Those are for a flat
sheet, so leave room for it to shrink and bend. With squares of side 0.02, the limit is 0.0283, or 0.0254
if the sheet is to shrink by a tenth. For a larger gap than that, use a coarser mesh.

- Rounding can wear that hundredth down as it does any gap, by up to 1e-13 of the pair's largest coordinate
  on each call that pushes on it. With a gap of 0.1 at coordinates of 1000, it lasts at least ten million
  such calls. Once a pair is within that 1e-13 of touching, it may stop every step at 0, or in an advance
  its own four vertices. So keep the gap far above 1e-11 of your coordinates.
- The default budgets stay the same, and cover one thick sheet landing on another all at once.
- Where near neighbors were in the way, a call is often much quicker. Where they weren't, looking them up
  adds about a fifth to its time.

## Finding where a mesh crosses itself
A step doesn't see an edge that's already through a face, and may call such a mesh `:clear`. So **call
`check_crossings` when you load a mesh, and whenever it's moved by anything but a safe step or an
advance.**

```stet
import local/meshsweep { Mesh, Point }
import vectors { vec3 }

fn main() {
  // The second triangle's tip is through the first.
  floor: List<Point> = [vec3(-1.0, -1.0, 0.0), vec3(1.0, -1.0, 0.0), vec3(0.0, 1.0, 0.0)]
  positions = floor + [vec3(0.0, 0.0, -0.5), vec3(0.0, 0.1, 0.5), vec3(0.1, -0.1, 0.5)]

  check = Mesh([[0, 1, 2], [3, 4, 5]], positions.size).check_crossings(positions)
  match check.outcome {
    :clean => Console.print("it doesn't cross itself")
    :crossed => Console.print("it crosses itself at:")
    :out_of_budget => Console.print("the check didn't finish, and so far found:")
  }

  for pair in check.crossings { Console.print("{pair}") }  // edge 3-4 and face 0, then edge 3-5
}
```

| Field | What it says |
|-|-|
| `outcome` | `:clean` or `:crossed` if the check finished. With `:out_of_budget` it didn't, and there may be more crossings, even if it lists none. |
| `crossings` | Each is an `EdgeFace`, with `edge.low`, `edge.high`, `face` and `corners`. They're ordered by the first three of those, and each is listed once. |
| `work` | How much of the budget was used. |

A crossing is an edge and a face that share no vertex and have a point in common. There's no gap.
Touching counts, as along an unwelded seam, and so does overlap in one plane. Two that are apart by up
to 1e-13 of their largest coordinate may be listed too.

Positions are refused as in a step. A second argument, such as `budget: 50_000`, sets the budget, which
is counted as a step's is and has the same default. On a large mesh that doesn't cross itself, a check
takes about as long as a step in which nothing moves.

## What to know
These hold for an advance as well, where only the pair's own vertices are stopped.
- **A pair that began too close may hold its distance or part.** It stops the step if it would close
  in. So keep the gap below the spacing of the mesh's own features, or it won't be able to shrink or
  turn. [Excusing near neighbors](#thick-cloth) doubles that limit on a grid. And start things outside
  the gap, or they won't be able to slide from one face to the next.
- **A pair that began touching stops the step at 0,** since nothing says which side it belongs on.
  Use a gap above 0 if you'll step again from where you stop.
- **Start with a mesh that doesn't cross itself.** Safe steps and advances then keep it that way,
  with one limit. A triangle such as `[2, 2, 2]` is a point, and both let it land on the far edge of one
  of vertex 2's other triangles, by squashing that to a line. The check lists that as a crossing.
- **Rounding errs early.** A pair may count as meeting when it's outside the gap by up to 1e-13 of its
  largest coordinate (or of 3e-308, if that's more). One that began too close may close in by that
  much on each call, but never touches.
- **Keep the mesh near the origin,** since that rounding adds up over many calls. At coordinates of 1e6,
  pushing on a contact 35,000 times wears a gap of 0.001 down to 4e-8.
- **If the budget runs out at a fraction of 0, the same call will never get further.** Ask for a
  shorter step, or set a larger budget. Thousands of triangles around one vertex need a larger one.

## Thin stacks at a slant
A call's work grows with the mesh and with the contacts, and not with their product, whichever way things
move. There's one limit. Boxes are lined up with the axes, so the box of a triangle at a slant is about as
thick as the triangle is wide, and **it's tested against every layer within that width.** A stack that faces
along x, y or z spends little, however thin it is. At 45 degrees, these run out of the default budget:

| What runs out | Roughly when |
|-|-|
| A stack of large squares, in a step or a check for crossings | It has over 400 squares within the width of one. 100 are fine, and 1,000 aren't. |
| A stack of finer sheets, likewise | It has over 100 layers within the width of one triangle. |
| A stack that's pressed flat, in a step | It has about ten fine sheets, or 100 large squares, which all come within that width before any meet. |
| A sheet that slides along another, in a step | It's within a triangle's width of the other, and slides over 20 such widths in one call. |

An advance has four times the budget. The answer says that it ran out, and is still safe. **Turn the scene so
that the stack faces along an axis,** and turn the answer back. If you can't, set a larger budget, in which
twice the layers need four times as much. Shorter steps help a slide, and triangles that are narrower than
the stack is thick help one that lies still.

## How it works
A tree of boxes that sweep along with the triangles shortlists the pairs, in the order that their boxes
come to overlap along all three axes at once. Every so often the time that has been listed is searched,
so a step lists little beyond its first contact. That time is halved, earliest slice first, for all the
pairs together. A pair drops out of a slice when a plane, fixed or turning, keeps its features more than
the gap apart for the whole slice. A long call fits the boxes afresh as it goes. The check for crossings
uses the same tree, and lists each edge and face that it can't put a plane between.

An advance is a step until its first contact. From there each pair that's in doubt goes through time
by itself, with the one that's farthest behind always next. A stop refits the tree above its vertices,
and only that part is searched again. Boxes that overlap later aren't opened until then.

It uses one core. On a small cloud machine, two close sheets with 90,000 triangles in all take about
0.3 s if they don't meet or meet at one place, and 1 s if they meet everywhere at once. A million
triangles take about 12 times as long. An advance in which nothing meets takes as long as a step. One that
drapes a cloth on a dome, with 90,000 triangles and 24,000 contacts, takes about 5 s, or 11 s at a slant.
test/large.stet and test/growth.stet run these.

## What's proved, and what's tested
Here a pair is a vertex and a face, or two edges, that share no vertex. Its gap is the one that you gave,
or a hundredth of that if they're near neighbors and you excuse those. Finding near neighbors from your
triangles is proved too.

### Proved of a step
- **The fraction is never later than a real collision,** whatever the outcome. Up to the fraction, each
  pair stays more than its gap apart, or if it's in `too_close`, doesn't touch. That includes rounding.
- A pair that isn't in `too_close` began outside the gap, unless the budget ran out at a fraction of 0.
- Each pair that's reported is your mesh's own, and its `corners` are those of the triangle that
  `face` names. No pair can be made from features that share a vertex, so none is tested or reported.
- Neither list in the answer has a pair twice.
- `work` is the number of tests that were made, and is within your budget or the default one.
  `:out_of_budget` only comes once at least half of that is used.
- The fraction is from 0 to 1, and is 1 exactly when the outcome is `:clear`. A clear step has no
  limits, and a contact has some.
- Input is refused exactly when it's bad in one of the ways above.

### Proved of an advance
- **It's as safe as a step until some pair is about to meet,** and no vertex stops before then. So it's safe
  throughout if nothing is on course to meet, whatever the budget. **That it stops and lists the pairs that
  do meet, even the first, is only tested.** So a step's `:clear` is proved safe, but an advance's isn't.
- Each position is its vertex's start blended toward its end by its fraction, which is from 0 to 1.
  It's exactly the end at 1, and exactly the start at 0 or if the vertex wasn't moving.
- No vertex's fraction is later than a contact that it's in. Unless the budget ran out, each that's
  below 1 is the time of such a contact, and the outcome is `:clear` exactly when none is listed.
- The contacts are in order, and no pair has two.
- Each pair in `too_close` is your mesh's own, and is there once. Unless the budget ran out, a pair that
  isn't listed began outside the gap.
- `work` is the number of tests that were made, and is within your budget or the default one.
  `:out_of_budget` only comes once at least half of that is used.
- Input is refused exactly when a step would refuse it.

### Proved of a check for crossings
- **If it finishes, it lists every crossing,** at any size of coordinates. Each edge and face of your
  mesh that it leaves out, and that share no vertex, have a plane between them.
- Each that it lists is your mesh's own, with the right `corners` and no shared vertex. They're in
  order, and none is there twice.
- `work` is the number of tests that were made, and is within your budget or the default one.
  `:out_of_budget` only comes once all of that is used.
- `:clean` comes with an empty list, and `:crossed` never does.
- Positions are refused exactly when there are too many or too few, or one isn't finite.

### Where the proofs stop
- The rules about the gap are proved for a gap and coordinates of up to 1e20. They leave out a pair if each
  of its features has a vertex that stays within 1e-20 of the origin. Those other sizes are only tested.
- "Apart" is proved as three inequalities in floats, for each slice of time, which put a plane between the
  features with room to spare. That those cover every instant, their own rounding and yours is a short
  argument by hand, in parting.stet. So is the rounding in a check for crossings.
- It's proved that each pair in `too_close`, and each that a step blames for a contact, is that close by
  the package's own cautious estimate. That it really is that close is only tested.
- The proof counts the search's tests as calls of one helper. That none goes around it is only tested.
  Refitting the tree and measuring each contact that's found aren't counted. Nothing is proved about
  time or memory.
- An advance's positions aren't covered where an end less its start is too large for a float.
- The proofs are about calls that return. That building the tree lost no box is checked on every
  call, and so are some indexes and sums, that an advance's stops come in order of time, and that the plane's direction isn't too long.

### Only tested
- You aren't stopped for nothing: a blamed pair really meets, a near miss is a miss, rounding costs no
  more than 1e-13, and `:out_of_budget` only comes when the budget was too small.
- A pair that began too close gets no closer, beyond rounding.
- A pair that was stopped can part again, unless it began touching, or its gap is 0 or worn down.
- `limits` has every pair that meets first.
- Unused vertices spend none of the budget on each other, and a thin stack that faces along an axis
  spends little.
- Each edge and face that a check lists really cross, or are within 1e-13 of it. A check that runs out
  lists all that it had found.
- A mesh that a check calls clean is still clean after safe steps and advances, but for the limit above.
- Once any pair meets in an advance, it's stopped and listed, and near neighbors are still excused. No
  pair comes within its gap, or if it began too close, gets closer.
- How large a gap a grid allows.
- An advance's contacts are your mesh's own pairs, would really have met, and include all that tie.
  Their points, weights and normals are right.
- A call's work grows with the mesh and the contacts, and not with their product, but for the limit on
  thin stacks at a slant.

The tests plant collisions at known times and at every size of float, judge random and degenerate
meshes by exact arithmetic, put pairs just inside and outside the allowance for rounding, and compare
the shortlist with a list of all pairs. An advance is compared with a slow model that looks at every
pair again after each stop. Steps and advances are judged with near neighbors excused, and without.
slow/examples.sh proves and runs each example on this page in a new project.
