// Runs large meshes whose answers are known, and prints how long each took. An argument sets the
// number of squares along a sheet's side.

import meshsweep { CheckOutcome, Mesh, Outcome, Point, Step, Triangle }
import random
import vectors { vec3 }

const gap = 0.01

data Scene { triangles: List<Triangle> = [], start: List<Point> = [], end: List<Point> = [] }

// Adds a square sheet, whose vertex at (x, y) goes between the two points that `path` returns.
fn Scene.add_sheet(edit self, side: Int, path: fn(F64, F64) -> (Point, Point)) {
  for y in 0..=side {
    for x in 0..=side {
      vertex = @start.size
      (from, to) = path(F64(x), F64(y))
      @start.push(from)
      @end.push(to)
      if x < side and y < side {
        @triangles.push([vertex, vertex + 1, vertex + side + 2])
        @triangles.push([vertex, vertex + side + 2, vertex + side + 1])
      }
    }
  }
}

// A sheet that moves from one height to another, and by `slide` along x, over one that lies still.
fn over_floor(side: Int, slide: F64, heights: fn(F64, F64) -> (F64, F64)) -> Scene {
  var scene = Scene {}
  scene.add_sheet(side, (x, y) => (vec3(x, y, 0.0), vec3(x, y, 0.0)))
  scene.add_sheet(side, (x, y) => {
    (from, to) = heights(x, y)
    (vec3(x + 0.3, y + 0.6, from), vec3(x + 0.3 + slide, y + 0.6, to))
  })

  scene
}

// Two sheets that ripple together, while they travel a hundred squares on a slant.
fn flying(side: Int) -> Scene {
  var scene = Scene {}
  for height in [0.0, 0.5] {
    scene.add_sheet(side, (x, y) => {
      from = vec3(x, y, height + (0.3 * x + 0.2 * y).sin())
      (from, vec3(x, y, height + (0.3 * x + 0.2 * y + 0.5).sin()) + 100.0)
    })
  }

  scene
}

// Square sheets in a thin pile, each of which slides its own way.
fn pile(count: Int) -> Scene {
  var rng = random.new(1), scene = Scene {}
  for layer in 0..count {
    from = vec3(rng.float() * 1e4, rng.float() * 1e4, 2.0 * gap * F64(layer))
    to = vec3(rng.float() * 1e4, rng.float() * 1e4, from.z)
    scene.add_sheet(1, (x, y) => (from + vec3(x, y, 0.0) * 2e4, to + vec3(x, y, 0.0) * 2e4))
  }

  scene
}

// Triangles that all overlap, with far more pairs than the budget allows.
fn tangle(count: Int) -> Scene {
  var rng = random.new(1), scene = Scene {}
  for vertex in 0..3 * count {
    scene.start.push(vec3(rng.float(), rng.float(), rng.float()) * 100.0)
    scene.end.push(vec3(rng.float(), rng.float(), rng.float()) * 100.0)
    if vertex % 3 == 2 { scene.triangles.push([vertex - 2, vertex - 1, vertex]) }
  }

  scene
}

// Two unit sheets that lie still. The first is flat, and the second has the given height at each x.
fn unit_sheets(side: Int, height: fn(F64) -> F64) -> Scene {
  var scene = Scene {}
  for share in [0.0, 1.0] {
    scene.add_sheet(side, (x, y) => {
      point = vec3(x / F64(side), y / F64(side), share * height(x / F64(side)))
      (point, point)
    })
  }

  scene
}

// Looks for crossings at the scene's start, and times that beside a step in which nothing moves.
fn count_crossings(name: Str, scene: Scene, outcome: CheckOutcome) -> Int {
  mesh = Mesh(scene.triangles, scene.start.size)
  began = Clock.monotonic()
  found = mesh.check_crossings(scene.start)
  checked = Clock.monotonic()
  step = mesh.safe_step(scene.start, scene.start, 0.0)
  Console.print(
    "{name}: {scene.triangles.size} triangles, {found.outcome}, {found.crossings.size} crossings, {found.work} work, {(checked - began).ms()} ms (a step: {step.work} work, {(Clock.monotonic() - checked).ms()} ms)"
  )
  if found.outcome != outcome { panic("expected {outcome}") }
  if outcome == :clean and found.work > 2 * step.work { panic("it takes about a step's work") }

  found.crossings.size
}

fn check(name: Str, scene: Scene, outcome: Outcome, time: F64) -> Step {
  began = Clock.monotonic()
  mesh = Mesh(scene.triangles, scene.start.size)
  joined = Clock.monotonic()
  step = mesh.safe_step(scene.start, scene.end, gap)
  took = Clock.monotonic() - joined
  Console.print(
    "{name}: {scene.triangles.size} triangles, {step.outcome} at {step.fraction}, {step.limits.size} limits, {step.work} work, {(joined - began).ms()} + {took.ms()} ms"
  )
  if step.outcome != outcome or not time - 1e-6 <= step.fraction <= time {
    panic("expected {outcome} at {time}")
  }

  step
}

fn main() {
  side = if Env.args() is [arg] {
    arg.to_int() else panic("the side has to be a number")
  } else {
    150
  }

  _ = check("flying", flying(side), :clear, 1.0)
  _ = check("sliding", over_floor(side, 1.0, (_, _) => (gap + 1e-9, gap + 1e-9)), :clear, 1.0)

  piled = check("piled", pile(2 * side * side), :clear, 1.0)
  if piled.work > 10 * 4 * side * side { panic("each triangle takes only a few tests") }

  poked = over_floor(side, 0.0, (x, y) => (1.0, if x == 5.0 and y == 7.0 { -2.0 } else { -1.0 }))
  if check("poking", poked, :contact, 0.33).limits.size != 1 { panic("one vertex lands first") }

  landed = check("landing", over_floor(side, 0.0, (_, _) => (1.0, -2.0)), :contact, 0.33)
  if landed.limits.count(pair => pair is :vertex_face(_)) != 2 * side * side {
    panic("each vertex that's over or under the other sheet meets one face")
  }

  tangled = check("tangled", tangle(20 * side), :out_of_budget, 0.0)
  if tangled.work != 1_000_000 + 1000 * 20 * side { panic("it uses just the default budget") }

  _ = count_crossings("flat sheets", unit_sheets(max(side, 220), _ => 0.003), :clean)
  _ = count_crossings("rippled sheets", flying(side), :clean)
  _ = count_crossings("pile", pile(2 * side * side), :clean)
  _ = count_crossings("tangle", tangle(20 * side), :out_of_budget)

  // The sheets meet along a line through one column of squares. Each of the 2 * side + 1 edges that
  // span that column meets its twin in the other sheet, and so the one or two faces that have it.
  slanted = unit_sheets(side, x => x - 5.5 / F64(side))
  if count_crossings("crossed sheets", slanted, :crossed) != 2 * 4 * side {
    panic("each edge that spans the line crosses the faces of its twin")
  }
}
