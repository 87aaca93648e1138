# meshsweep
Finds how much of a step a deforming triangle mesh can take before it collides with itself. Give it
triangles, a start and an end for each vertex, and a minimum gap. It checks vertices against faces
and edges against edges, with every vertex moving in a straight line at a steady speed. It can
also tell you where a mesh already crosses itself.

Add it to your project with `stet add PATH/TO/THIS/FOLDER local/meshsweep`, and then:

```stet
import local/meshsweep { Mesh, Point }
import vectors { vec3 }

fn main() {
  // A triangle lies still, while vertex 3 falls through it.
  floor: List<Point> = [vec3(-1.0, -1.0, 0.0), vec3(1.0, -1.0, 0.0), vec3(0.0, 1.0, 0.0)]
  start = floor + [vec3(0.0, 0.0, 1.0)]
  end = floor + [vec3(0.0, 0.0, -1.0)]

  mesh = Mesh([[0, 1, 2]], start.size)  // Make this once, and use it for every step.
  if mesh.check_crossings(start).outcome != :clean { panic("it may be tangled already") }

  step = mesh.safe_step(start, end, 0.2)
  Console.print("{step.outcome} at {step.fraction.to_fixed(3)}")  // contact at 0.400
  for pair in step.limits { Console.print("{pair}") }  // vertex 3 and face 0

  moved = List.filled_by(start.size, i => start[i].mix(end[i], step.fraction))
  Console.print("it stops at height {moved[3].z.to_fixed(3)}")  // it stops at height 0.200
}
```

demo/main.stet drops a cloth onto a tent, one safe step after another. To check several objects
against each other, put them in one mesh.

## The answer
| Field | What it says |
|-|-|
| `fraction` | How much of the step is safe, from 0 to 1. It's safe whatever the outcome. |
| `outcome` | `:clear` if all of it is, `:contact` if features meet just after the fraction, or `:out_of_budget` if more might be safe. |
| `limits` | The pairs that meet. If the budget ran out, the pairs that were still in doubt, or no pairs if it ran out while shortlisting. |
| `too_close` | The pairs that began at the gap or within it. If the budget ran out at a fraction of 0, there may be others. |
| `work` | How much of the budget was used. |

A pair is `:vertex_face(VertexFace)` or `:edge_edge(EdgeEdge)`, and `pair.vertices()` gives its four
indexes. A missing vertex, a list of the wrong length, a position that isn't finite, or a gap or
tolerance that's out of range fails with a `Problem`.

A fourth argument, such as `Options { tolerance: 1e-9, budget: 50_000 }`, sets these:
- `tolerance` is how far short of a contact the fraction may be, as a share of the step. It's 1e-6
  unless you set it. It doesn't widen the gap, so a near miss is still a miss.
- `budget` is the most tests to make: of two nodes in the tree of boxes, of two triangles whose boxes
  overlap (or a triangle and an unused vertex), or of one pair over one slice of time. The default is
  a million, and a thousand more for each triangle or unused vertex. Building the tree isn't
  counted, and takes about as long as sorting the triangles a few times.

## Finding where a mesh crosses itself
A step doesn't see an edge that's already through a face, and may call such a mesh `:clear`. So **call
`check_crossings` when you load a mesh, and whenever it's moved by anything but a safe step.**

```stet
import local/meshsweep { Mesh, Point }
import vectors { vec3 }

fn main() {
  // The second triangle's tip is through the first.
  floor: List<Point> = [vec3(-1.0, -1.0, 0.0), vec3(1.0, -1.0, 0.0), vec3(0.0, 1.0, 0.0)]
  positions = floor + [vec3(0.0, 0.0, -0.5), vec3(0.0, 0.1, 0.5), vec3(0.1, -0.1, 0.5)]

  check = Mesh([[0, 1, 2], [3, 4, 5]], positions.size).check_crossings(positions)
  match check.outcome {
    :clean => Console.print("it doesn't cross itself")
    :crossed => Console.print("it crosses itself at:")
    :out_of_budget => Console.print("the check didn't finish, and so far found:")
  }

  for pair in check.crossings { Console.print("{pair}") }  // edge 3-4 and face 0, then edge 3-5
}
```

| Field | What it says |
|-|-|
| `outcome` | `:clean` or `:crossed` if the check finished. With `:out_of_budget` it didn't, and there may be more crossings, even if it lists none. |
| `crossings` | Each is an `EdgeFace`, with `edge.low`, `edge.high`, `face` and `corners`. They're ordered by the first three of those, and each is listed once. |
| `work` | How much of the budget was used. |

A crossing is an edge and a face that share no vertex and have a point in common. There's no gap.
Touching counts, as along an unwelded seam, and so does overlap in one plane. Two that are apart by up
to 1e-13 of their largest coordinate may be listed too.

Positions are refused as in a step. A second argument, such as `budget: 50_000`, sets the budget, which
is counted as a step's is and has the same default. On a large mesh that doesn't cross itself, a check
takes about as long as a step in which nothing moves.

## What to know
- **A pair that began too close may hold its distance or part.** It stops the step if it would close
  in. So keep the gap below the spacing of the mesh's own features, or it won't be able to shrink or
  turn. And start things outside the gap, or they won't be able to slide from one face to the next.
- **A pair that began touching stops the step at 0,** since nothing says which side it belongs on.
  Use a gap above 0 if you'll step again from where you stop.
- **Start with a mesh that doesn't cross itself.** Safe steps then keep it that way, with one
  exception. A triangle such as `[2, 2, 2]` is a point, and a step lets it land on the far edge of one
  of vertex 2's other triangles, by squashing that to a line. The check lists that as a crossing.
- **Rounding errs early.** A pair may count as meeting when it's outside the gap by up to 1e-13 of its
  largest coordinate (or of 3e-308, if that's more). One that began too close may close in by that
  much on each call, but never touches.
- **Keep the mesh near the origin,** since that rounding adds up over many calls. At coordinates of 1e6,
  pushing on a contact 35,000 times wears a gap of 0.001 down to 4e-8.
- **If the budget runs out at a fraction of 0, the same call will never get further.** Ask for a
  shorter step, or set a larger budget. Thousands of triangles around one vertex need a larger one.

## How it works
A tree of boxes that sweep along with the triangles shortlists the pairs. Then time is halved,
earliest slice first, for all of them together. A pair drops out of a slice when a plane, fixed or
turning, keeps its features more than the gap apart for the whole slice. The check for crossings
uses the same tree, and lists each edge and face that it can't put a plane between.

It uses one core. On a small cloud machine, two close sheets with 90,000 triangles in all take about
0.4 s if they don't meet, 0.7 s if they meet at one place, and 2 s if they meet everywhere at once. A
million triangles take about 11 times as long. test/large.stet runs these.

## What's proved, and what's tested
### Proved of a step
- **The fraction is never later than a real collision,** whatever the outcome. Up to the fraction, a
  plane keeps each pair of your mesh more than the gap apart, or if the pair is in `too_close`, keeps
  it from touching. That covers the shortlist, the search, the distance bounds and their rounding.
- A pair that isn't in `too_close` began outside the gap, unless the budget ran out at a fraction of 0.
- Each pair that's reported is your mesh's own, and its `corners` are those of the triangle that
  `face` names. No pair can be made from features that share a vertex, so none is tested or reported.
- Neither list in the answer has a pair twice.
- `work` is the number of tests that were made, and is within your budget or the default one.
  `:out_of_budget` only comes once at least half of that is used.
- The fraction is from 0 to 1, and is 1 exactly when the outcome is `:clear`. A clear step has no
  limits, and a contact has some.
- Input is refused exactly when it's bad in one of the ways above.

### Proved of a check for crossings
- **If it finishes, it lists every crossing,** at any size of coordinates. Each edge and face of your
  mesh that it leaves out, and that share no vertex, have a plane between them.
- Each that it lists is your mesh's own, with the right `corners` and no shared vertex. They're in
  order, and none is there twice.
- `work` is the number of tests that were made, and is within your budget or the default one.
  `:out_of_budget` only comes once all of that is used.
- `:clean` comes with an empty list, and `:crossed` never does.
- Positions are refused exactly when there are too many or too few, or one isn't finite.

### Where the proofs stop
- A step's first two cover a gap and coordinates of up to 1e20. They leave out a pair if both of its
  features have a vertex whose coordinates are all below 1e-20, at the start and at the end. At any
  size it's proved that every pair was cleared by its boxes or by the distance bounds. That those
  are right at the other sizes is only tested.
- What's proved of the plane is three inequalities for each slice of time, in floats, with room to
  spare. That they keep features apart at every instant, and that the room covers their own rounding
  and yours, is a short argument by hand in parting.stet. So is the rounding of a check's plane.
- It's proved that the distance bounds called each pair in `too_close` too close, and that they
  couldn't clear each pair that's blamed for a contact, within the tolerance. That those pairs really
  are that close is only tested.
- The proof counts the search's tests as calls of one helper. That none goes around it is only tested.
- The proofs are about calls that return. That building the tree lost no box is checked on every
  call, and so are some indexes and sums, and that the plane's direction isn't too long.

### Only tested
- You aren't stopped for nothing: a blamed pair really meets, a near miss is a miss, rounding costs no
  more than 1e-13, and `:out_of_budget` only comes when the budget was too small.
- A pair that began too close gets no closer, beyond rounding.
- `limits` has every pair that meets first.
- Unused vertices spend none of the budget on each other, and a thin stack of sheets spends little.
- Each edge and face that a check lists really cross, or are within 1e-13 of it. A check that runs out
  lists all that it had found.
- A mesh that a check calls clean is still clean after safe steps, but for the exception above.

The tests plant collisions at known times and at every size of float, judge random and degenerate
meshes by exact arithmetic, put pairs just inside and outside the allowance for rounding, and compare
the shortlist with a list of all pairs.
