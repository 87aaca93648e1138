// Finds how much of a step a deforming triangle mesh can take before it collides with itself.
//
// Each vertex moves in a straight line, at a steady speed, from its start to its end. Vertices are
// checked against faces and edges against edges, unless they share a vertex. A step stops the whole
// mesh at its first contact, and an advance stops only what meets. A separate check finds where a
// mesh already crosses itself.
//
// The terms that the claims use are defined in promises.stet.

pub module

part promises, proofs/meshsweep

import vectors { Vec3 }
import ./advance_answer { AdvanceAnswer, is_in_time_order }
import ./advancer { Advancer, Meeting }
import ./budget { Budget }
import ./contact
import ./crossings { find_crossings }
import ./motion { Motion }
import ./neighbors { Edges, Gaps, are_edges_of, are_near_in }
import ./pairs { has_no_repeats, in_edge_order, in_order, is_in_edge_order }
import ./parting { is_disjoint, is_in_range }
import ./patches { Patch, patches_and_edges, shares_out }
import ./paths { Paths }
import ./search
import ./shortlist { Scan, clearance_of, has_boxes_apart_at }
import ./step_search {
  begins_parted, cleared_is_parted, has_cleared, has_contact, is_cleared, is_parted_until,
  search_step, unlisted_begins_parted,
}
import ./ticks { Tick, fraction_at, grain_for, ticks_per_step }

pub type Point = Vec3<F64>
pub type Triangle = pairs.Triangle
pub type Pair = pairs.Pair
pub type VertexFace = pairs.VertexFace
pub type EdgeEdge = pairs.EdgeEdge
pub type EdgeFace = pairs.EdgeFace
pub type Edge = pairs.Edge
pub type Contact = contact.Contact

// How the vertices are joined. Make it once, and use it for every step.
pub type Mesh {
  pub readonly vertex_count: Size,
  pub readonly triangle_count: Size,
  pub readonly triangles: ProofOnly<List<Triangle>>,
  patches: List<Patch>,
  edges: Edges,
}
  claim shares_out(@patches, @triangles, @vertex_count) and @triangle_count == @triangles.size
  claim are_edges_of(@edges, @triangles)

pub data Options {
  // How far short of a contact the fraction may be, as a share of the step.
  tolerance: F64 = 1e-6,
  // The most work to do, in tests of two boxes or of one pair. If it's none, the mesh's
  // `default_budget` is used, or for an advance its `default_advance_budget`.
  budget: Size? = none,
  // Gives two features only a hundredth of the gap, if one edge of the mesh joins a vertex of one
  // to a vertex of the other.
  excuse_near_neighbors: Bool = false,
}

pub type Outcome =
  | clear          // The whole step is safe.
  | contact        // Some features meet, no more than the tolerance after the safe fraction.
  | out_of_budget  // The fraction is safe, but more of the step may be.

pub data Step {
  // Moving every vertex this share of its way, from 0 to 1, is safe whatever the outcome.
  fraction: F64,
  outcome: Outcome,
  // The pairs that meet. If the budget ran out, it's those that were still in doubt, and it is
  // empty if it ran out while shortlisting.
  limits: List<Pair>,
  // The pairs that began at their gap or within it. They only limit the step if they touch or close
  // in. If the budget ran out at a fraction of 0, there may be others.
  too_close: List<Pair>,
  // How much of the budget was used.
  work: Size,
}

pub data Advance {
  // For each vertex, the time of its first contact, or else 1. If the budget ran out, all that had
  // none get one time that's safe.
  fractions: List<F64>,
  // Where each vertex is at its fraction. A straight blend to here isn't the path that was checked.
  positions: List<Point>,
  // It's `:contact` if there were any, unless the budget ran out.
  outcome: Outcome,
  // In order of time, and then as a step orders pairs.
  contacts: List<Contact>,
  // The same as a step's.
  too_close: List<Pair>,
  // How much of the budget was used.
  work: Size,
}

pub type CheckOutcome =
  | clean          // The check finished, and there are no crossings.
  | crossed        // The check finished, and lists every crossing.
  | out_of_budget  // It didn't finish, so there may be crossings that it doesn't list.

pub data Check {
  outcome: CheckOutcome,
  // In order of the edge's lower vertex, then its higher one, and then the face.
  crossings: List<EdgeFace>,
  // How much of the budget was used.
  work: Size,
}

pub type Problem =
  | no_such_vertex(Int)      // It holds the triangle's index.
  | wrong_count(Size, Size)  // How many positions were needed, and how many were given.
  | not_finite(Int)          // It holds the vertex's index.
  | bad_gap
  | bad_tolerance

pub Problem is Shown {
  fn text(self) -> Text {
    match self {
      :no_such_vertex(triangle) => "triangle {triangle} names a vertex that the mesh doesn't have"
      :wrong_count(needed, given) => "the mesh has {needed} vertices, but got {given} positions"
      :not_finite(vertex) => "vertex {vertex} has a position that isn't finite"
      :bad_gap => "the gap has to be finite, and 0 or more"
      :bad_tolerance => "the tolerance has to be from 0 to 1"
    }
  }
}

pub fn Mesh.new(triangles: [Triangle], vertex_count: Size) -> Mesh fails Problem {
  claim succeeds == every corners in triangles {
    every vertex in corners { 0 <= vertex < vertex_count }
  }

  claim if succeeds {
    result.vertex_count == vertex_count and result.triangles == triangles
  }

  for index, corners in triangles {
    if corners.any(vertex => not 0 <= vertex < vertex_count) { fail :no_such_vertex(index) }
  }

  (patches, edges) = patches_and_edges(triangles, vertex_count)
  Mesh {
    vertex_count,
    triangle_count: triangles.size,
    triangles: proof_only(triangles),
    patches,
    edges,
  }
}

// Several times what it takes for every part of a mesh to land on another at the same instant.
pub fn Mesh.default_budget(self) -> Size { 1_000_000 + 1000 * @patches.size }

// An advance takes a pair up again each time that one of its vertices stops.
pub fn Mesh.default_advance_budget(self) -> Size { 4 * @default_budget() }

// Finds how far the vertices can go from `start` toward `end` with no features coming within `gap`.
pub fn Mesh.safe_step(
  self,
  start: [Point],
  end: [Point],
  gap: F64,
  options: Options = Options {},
) -> Step fails Problem {
  claim succeeds == @accepts(start, end, gap, options)

  claim if succeeds { 0.0 <= result.fraction <= 1.0 }
  claim if succeeds { (result.fraction == 1.0) == (result.outcome == :clear) }
  claim if succeeds and result.outcome == :clear { result.limits.is_empty() }
  claim if succeeds and result.outcome == :contact { not result.limits.is_empty() }
  claim if succeeds { result.work <= (options.budget else @default_budget()) }

  // It doesn't give up for nothing. It only leaves what won't pay for one more slice of time, which
  // costs no more than the shortlist did.
  claim if succeeds and result.outcome == :out_of_budget {
    (options.budget else @default_budget()) - result.work <= result.work
  }

  // The work is the number of tests that were made. A proof can't follow the search's closure, so
  // it counts the calls of that, and the tests count the judgments themselves.
  claim if succeeds {
    result.work == shortlist.tests_made() + search.ask.calls.size
  }

  tested claim if succeeds {
    result.work == shortlist.tests_made() + Motion.judge.calls.size
  }

  claim if succeeds {
    has_no_repeats(result.limits) and has_no_repeats(result.too_close)
  }

  // Each pair that's reported is this mesh's, so a face's corners are those of its triangle.
  claim if succeeds {
    every pair in result.limits + result.too_close { pair.is_in(@triangles, @vertex_count) }
  }

  // Every pair of the mesh has been cleared up to the fraction, whatever the outcome.
  claim if succeeds {
    any at: Tick {
      result.fraction == fraction_at(at) and every pair: Pair {
        if pair.is_in(@triangles, @vertex_count) {
          is_cleared(pair, start, end, gap, @gap_for(pair, gap, options), at)
        }
      }
    }
  }

  // So until then no pair comes within its gap, or touches if it's reported as too close.
  claim if succeeds and gap <= 1e20 {
    any at: Tick {
      result.fraction == fraction_at(at)
        and @is_safe_until(start, end, gap, options, result.too_close, at)
    }
  }

  // It lists just the pairs that are too close, unless the budget ran out at a fraction of 0.
  claim if succeeds { @are_too_close(result.too_close, start, end, gap, options) }
  claim if succeeds and (result.outcome != :out_of_budget or result.fraction > 0.0) {
    @has_all_too_close(result.too_close, start, end, gap, options)
      and @others_begin_outside_gap(result.too_close, start, end, gap, options)
  }

  // Each pair that's blamed for a contact was judged to have one, within the tolerance.
  claim if succeeds and result.outcome == :contact {
    any at: Tick {
      result.fraction == fraction_at(at) and every pair in result.limits {
        has_contact(
          pair,
          start,
          end,
          @gap_for(pair, gap, options),
          at,
          at + max(resolution_for(options.tolerance), 1),
        )
      }
    }
  }

  units = options.budget else @default_budget()
  var budget = Budget(units)
  Sweep { scan, until, outcome, limits, .. } = @sweep(start, end, gap, options, edit budget)
  spec scanned = scan
  too_close = in_order(scan.listed.too_close)
  proof cleared_is_safe(self, start, end, gap, options, scanned, too_close, until)
  Step {
    fraction: fraction_at(until),
    outcome,
    limits: in_order(limits),
    too_close,
    work: units - budget.left,
  }
}

// Moves the vertices from `start` toward `end` as a step does. But when a pair meets, only its four
// vertices stop, and the others carry on.
pub fn Mesh.advance(
  self,
  start: [Point],
  end: [Point],
  gap: F64,
  options: Options = Options {},
) -> Advance fails Problem {
  claim succeeds == @accepts(start, end, gap, options)

  claim if succeeds { result.answer().is_on_paths(start, end) }
  claim if succeeds and result.outcome != :out_of_budget {
    (result.outcome == :clear) == result.contacts.is_empty()
  }

  // A vertex's fraction is the time of its first contact, or else 1.
  claim if succeeds { result.answer().stops_by_each_contact() }
  claim if succeeds and result.outcome != :out_of_budget {
    result.answer().stops_only_at_contacts()
  }

  claim if succeeds { is_in_time_order(result.contacts) }

  // It's as safe as a step until some tick. Nothing stops before that, and nothing goes on after it
  // unless a pair meets there.
  claim if succeeds and gap <= 1e20 {
    any at: Tick {
      (every fraction in result.fractions { fraction >= fraction_at(at) })
        and @is_safe_until(start, end, gap, options, result.too_close, at)
        and ((every fraction in result.fractions { fraction == fraction_at(at) })
          or @has_contact_after(start, end, gap, options, at, resolution_for(options.tolerance)))
    }
  }

  // As a step does, it lists just the pairs that are too close, unless the budget ran out at 0.
  claim if succeeds {
    has_no_repeats(result.too_close) and @are_too_close(result.too_close, start, end, gap, options)
  }

  claim if succeeds
      and (result.outcome != :out_of_budget
        or any fraction in result.fractions { fraction > 0.0 }) {
    @has_all_too_close(result.too_close, start, end, gap, options)
      and @others_begin_outside_gap(result.too_close, start, end, gap, options)
  }

  // The work is the number of tests that were made, and it doesn't give up for nothing.
  claim if succeeds { result.work == advancer.tests_made() }
  claim if succeeds {
    result.work <= (options.budget else @default_advance_budget())
  }

  claim if succeeds and result.outcome == :out_of_budget {
    (options.budget else @default_advance_budget()) - result.work <= result.work
  }

  // Until the first contact, it's a step.
  units = options.budget else @default_advance_budget()
  var budget = Budget(units)
  Sweep { scan, resolution, until, outcome, limits } = @sweep(start, end, gap, options, edit budget)
  too_close = in_order(scan.listed.too_close)
  var paths = Paths(start, end, until), met = List<Meeting>()
  var ran_out_at: Tick? = if outcome == :out_of_budget { until } else { none }
  if outcome == :contact {
    var rest = Advancer(paths, scan, too_close, resolution)
    ran_out_at = rest.run(scan.listed.suspects, until, edit budget)
    (paths, met) = (rest.paths, rest.contacts)
  }

  AdvanceAnswer { fractions, positions, contacts } = AdvanceAnswer(paths, met, ran_out_at)

  // These steps have to come last. A project that imports this proves each `proved require` again,
  // along with all the steps before it, and these rest on long proofs that it has no copy of.
  proof cleared_is_safe(self, start, end, gap, options, scan, too_close, until)
  proof nothing_moved(fractions, until)
  prove if outcome == :contact {
    @has_contact_after(start, end, gap, options, until, resolution)
  } by {
    prove has_contact(
      limits[0],
      start,
      end,
      scan.gaps.of(limits[0]),
      until,
      until + max(resolution, 1),
    )
  }

  Advance {
    fractions,
    positions,
    outcome: if ran_out_at is not none {
      :out_of_budget
    } else if contacts.is_empty() {
      :clear
    } else {
      :contact
    },
    contacts,
    too_close,
    work: units - budget.left,
  }
}

// Lists each edge and face that share no vertex but have a point in common, which a step doesn't
// look for. Those that are apart by up to 1e-13 of their largest coordinate may be listed too. If
// `budget` is none, the mesh's `default_budget` is used.
pub fn Mesh.check_crossings(self, positions: [Point], budget: Size? = none) -> Check fails Problem {
  claim succeeds == (positions.size == @vertex_count and positions.all(point => point.is_finite()))
  claim if succeeds and result.outcome == :clean { result.crossings.is_empty() }
  claim if succeeds and result.outcome == :crossed { not result.crossings.is_empty() }
  claim if succeeds { is_in_edge_order(result.crossings) }
  claim if succeeds {
    every pair in result.crossings { pair.is_in(@triangles) }
  }

  // If it finishes, whatever it leaves out has no point in common.
  claim if succeeds and result.outcome != :out_of_budget {
    every pair: EdgeFace {
      if pair.is_in(@triangles) { result.crossings.has(pair) or is_disjoint(pair, positions) }
    }
  }

  // The work is the number of tests that were made, and it only gives up once all of it is used.
  claim if succeeds { result.work == crossings.tests_made() }
  claim if succeeds { result.work <= (budget else @default_budget()) }
  claim if succeeds and result.outcome == :out_of_budget {
    result.work == (budget else @default_budget())
  }

  @check_positions(positions)

  units = budget else @default_budget()
  var allowed = Budget(units)
  found = find_crossings(@patches[..@triangle_count], positions, edit allowed, @triangles)
  Check {
    outcome: if not found.is_complete {
      :out_of_budget
    } else if found.crossings.is_empty() {
      :clean
    } else {
      :crossed
    },
    crossings: in_edge_order(found.crossings),
    work: units - allowed.left,
  }
}

// What a step finds, which is also how an advance begins. The whole mesh is clear before `until`.
type Sweep { scan: Scan, resolution: Tick, until: Tick, outcome: Outcome, limits: List<Pair> }

fn Mesh.sweep(
  self,
  start: [Point],
  end: [Point],
  gap: F64,
  options: Options,
  edit budget: Budget,
) -> Sweep fails Problem {
  @check_step(start, end, gap, options)

  resolution = resolution_for(options.tolerance)
  gaps = @gaps_for(gap, options)
  var scan = Scan(@patches, @triangle_count, start, end, gaps, grain_for(resolution), @triangles)
  (until, outcome, limits) = match search_step(edit scan, resolution, edit budget) {
    none => (ticks_per_step, Outcome.clear, List<Pair>())
    some(limit) if limit.is_out_of_budget => (limit.at, Outcome.out_of_budget, limit.blamed)
    some(limit) => (limit.at, Outcome.contact, limit.blamed)
  }

  Sweep { scan, resolution, until, outcome, limits }
}

fn resolution_for(tolerance: F64) -> Tick {
  require 0.0 <= tolerance <= 1.0
  claim F64(result) <= tolerance * F64(ticks_per_step)

  (tolerance * F64(ticks_per_step)).floor().to_int(0, ticks_per_step)
    else panic("the tolerance was checked")
}

fn Mesh.gaps_for(self, gap: F64, options: Options) -> Gaps {
  from self
  claim identical(result.whole, gap)
  claim every pair: Pair { identical(result.of(pair), @gap_for(pair, gap, options)) }

  Gaps { whole: gap, excusing: if options.excuse_near_neighbors { @edges } else { none } }
}

fn Mesh.check_step(self, start: [Point], end: [Point], gap: F64, options: Options) fails Problem {
  @check_positions(start)
  @check_positions(end)
  if not (gap.is_finite() and gap >= 0.0) { fail :bad_gap }
  if not 0.0 <= options.tolerance <= 1.0 { fail :bad_tolerance }
}

fn Mesh.check_positions(self, positions: [Point]) fails Problem {
  if positions.size != @vertex_count { fail :wrong_count(@vertex_count, positions.size) }
  if positions.find_where(point => not point.is_finite()) is some(vertex) {
    fail :not_finite(vertex)
  }
}
