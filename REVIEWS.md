# Reviews

## 2027-01-09, at d2247a3
I found one bug, in time and memory. I found no late, unsafe or wrongly explained answer, and no panic.

### What I tried
All of it went through a separate project that imports the package.
- About 6,700 advances, with 1.9 million contacts, on layered and crumpling sheets, stacks and clouds
  of up to 300 triangles. They had lattice ties, degenerate faces, loose vertices, coordinates of 1e6,
  gaps from 0 to wider than a triangle, tolerances from 0 to 1, short budgets, repeated calls, and near
  neighbors excused or not. A separate checker in C followed every pair along its path in extended
  precision, and judged the gap, `too_close`, each contact's cause and measurements. Clean meshes stayed clean.
- Slivers and nearly parallel edges within rounding of touching, in advances and checks for crossings,
  and one known answer at sizes from 1e-300 to 1.7e308.
- Large scenes, changing one thing at a time: the size, the direction, or the option.
- The README's four examples, which prove and run in a new project, and its limit for a grid's gap.

### Bug: a scene that's only been rotated takes quadratic time and memory, and runs out of budget
**Input:** `draping(side)` from test/large.stet, with a gap of 0.001 and default options. Rotate every
start and end by 45 degrees about the axis (1, -1, 0), and advance it.

**Right answer:** the same contacts as before, since no distance has changed, in seconds. NOTES.md says
that an advance's time grows with the mesh and with the contacts, and not with their product, and it
names no direction. test/large.stet allows 6 times the work for 4 times the mesh.

**What it did:** from side 50 to side 100 the work grew 8.8 times, where unrotated it grows 4.4 times.

| Side | Triangles | Unrotated | Rotated |
|-|-|-|-|
| 100 | 40,000 | 10,362 contacts, 1.4 s, 67 MB | the same count, 8.7 s, 0.8 GB |
| 150 | 90,000 | 24,092 contacts, 3.6 s, 143 MB | the same count, 34 s, 3.6 GB |
| 200 | 160,000 | 42,363 contacts, 6.6 s, 246 MB | `:out_of_budget` at 0.35, 81 s, 10.6 GB |
| 250 | 250,000 | 67,885 contacts, 11 s, 361 MB | I ended it after 38 s, at over 13 GB |

A step does it too. At side 150 it gives a contact at 0.158 in 0.4 s, but rotated it's `:out_of_budget`
at 0, after 13 s and 4.3 GB. Two smaller scenes go the same way, and give a step no progress at all:
- Over a still sheet of 50 by 50 unit squares, the same sheet, offset by (0.3, 0.6), falls from a height
  of 1 to -1, with a gap of 0.01. It meets at 0.495. If it also drifts by 10 along both x and y, it
  should still meet at 0.495, but the step is `:out_of_budget` at 0.
- 1,000 unit squares of two triangles each lie still in a stack, 1e-4 apart, with a gap of 1e-5. A step
  is clear for 5,526 work. Rotated as above, it uses all 3,000,000 and is `:out_of_budget` at 0, and the
  check for crossings runs out too. README.md says that a thin stack of sheets spends little.

### For the owner to decide
1. **Thick cloth can lock up for good within a few frames.** This is the open question in NOTES.md, but it
   takes less than README.md's "don't keep pushing" suggests.
   - I crumpled a sheet of 10 by 10 squares of side 0.02, by a pull toward its middle and small random
     forces, with a gap of 0.02, the option on and the default tolerance. Each frame made up to four
     advances, and slid along each contact as README.md says. In four runs, near neighbors were within
     rounding of touching after 13, 14, 18 and 48 frames. A step then stopped at 0, even one that moved
     nothing or doubled the sheet's size, and an advance left 4 to 8 vertices hanging in the air. With the
     option off and a gap of 0.01, none locked in 600 frames.
   - With a tolerance of 0, one call does it. In the ticket's case 3, send vertex 3 to (0, 0, -1). It
     stops at a height of 3e-14, and a step from there to (0, 0, 2) gives a contact at 0.
2. **An advance's claims don't say that it stops anything.** In a scratch copy I made it ignore its first
   contact and return `:clear`, and all 12 of its claims were still proved. The tests caught it.
3. **A step in which one thick sheet lands on another runs out of its default budget.** The ticket's case 8,
   as a step, gets to 0.4878. With 100 by 100 squares it gets to 0. README.md warns of this.
4. **The option can double an advance's time,** where NOTES.md says about as long or less. Twenty sheets of
   30 by 30 squares of side 0.02, 0.1 apart, shrink by 1% and fall on the lowest, with a gap of 0.015. That
   takes 3.8 s on and 1.8 s off. But with it off, everything stops at 0, so I don't count it as a bug.
5. **Limits that NOTES.md already accepts are as it says.** A still cone of 3,000 triangles runs out of
   budget at 0, where 2,000 don't. With `[2, 2, 2]`, a clear step can end in a crossing. With the option
   off, a thick sheet can't turn by even one degree.

## 2027-01-09, a second review, at 3dbc4ab
The code hasn't changed since the first review, so its bug and its questions still stand. I found one more
bug in time and memory. I found no late or unsafe answer, and no panic.

### What I tried
All of it went through separate projects that import the package.
- 240 advances on meshes of 500 to 3,150 triangles, with 365,000 contacts: balls, hair, layered and thick
  cloth, and sheets driven edge-on into a wall. I replayed each from one stop to the next as proved steps,
  and checked its contacts' distances and that it stayed clean. 20 ran out of budget, and were safe too.
  Listing the triangles in reverse changed no fraction of one that finished.
- 320,000 scenes of up to three triangles, on a lattice or just off it. A step and an advance that both
  finished agreed on whether it was clear, and on how many pairs were too close.
- How work grows in about 25 kinds of scene, such as rain, pins, confetti, hair, tubes and deep stacks.
- A caller that makes all three calls from several tasks passes `stet release` and `stet prove deps`.
  Built for JavaScript and for Wasm, 2,500 scenes get the same outcomes, counts and work as natively.
- A mesh that's empty, or has only loose vertices.

### Bug: pressing a stack flat takes quadratic time and memory, though it's lined up with an axis
**Input:** a stack of level unit squares, each of two triangles. Square `i` starts at a height of
`0.01 * i`, and all of them end at a height of 0, as when an editor scales z by 0. The gap is 0.001, with
default options.

**Right answer:** each square meets the next at 0.9, with 33 contacts between them, in well under a second.
NOTES.md says that an advance's time grows with the mesh and with the contacts, and not with their product.
README.md says that a thin stack spends little, and only warns of scenes at a slant.

**What it did:** with 250 squares, a step is `:out_of_budget` at 0. With 500, so is an advance. Given a
budget of 10 billion, an advance gets the right answer, but twice the squares take four times the work.
The last column is the same stack with each square ending at `0.0005 * i`, which has as many contacts.

| Squares | Contacts | Advance, default budget | Advance, large budget | Not quite flat, default budget |
|-|-|-|-|-|
| 250 | 8,217 | `:out_of_budget` at 0.75 | 12 million work, 1.5 s, 150 MB | 0.5 million work, 0.1 s, 6 MB |
| 500 | 16,467 | `:out_of_budget` at 0 | 47 million, 6.5 s, 590 MB | 1.0 million, 0.2 s, 10 MB |
| 1,000 | 32,967 | `:out_of_budget` at 0 | 187 million, 26 s, 2.2 GB | 1.9 million, 0.4 s, 20 MB |

It needn't take hundreds of layers:
- Press 40 unit sheets of 10 by 10 squares the same way. A step is `:out_of_budget` at 0, and an advance
  runs out at 0.898 with no contact listed. The right answer is a contact at 0.9.
- Scale a unit sphere of 1,728 triangles to a point, with the same gap. A step and an advance are both
  `:out_of_budget` at 0. With a large budget a step gives a contact at 0.983, after 11 s.

### For the owner to decide
1. **The first review's bug may not be avoidable by lining a scene up with an axis.** A sphere grows from a
   radius of 1 to 3, inside a still ellipsoid with half-axes of 2, 1.5 and 1.8, with a gap of 0.001. With
   15,000 triangles in all, an advance takes 27 million work and 5 s. With 60,000, a step is `:out_of_budget`
   at 0, and an advance runs out at 0.249 with no contact listed, after 39 s and 4.2 GB. It needs 327 million,
   for 17,336 contacts. The motion is at a slant, so I count it as that bug, and its fix should be tried on this.
2. **One pair can use up the default budget,** if it's about 1e-12 from touching while it turns. That
   happened in 23 of the small scenes, all with corners 1e-12 off the lattice, and never with 1e-7.
   The answer says that it ran out, so I don't count it as a bug.
