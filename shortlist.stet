// Lists the pairs of features whose swept boxes overlap, and that one bound can't clear.
//
// It goes in order of time, and only as far as it's asked to. Past its first contact, a step that
// presses a stack flat would have every sheet overlap every other.

part proofs/shortlist

import ./box_tree { Fitting, Walk, are_apart_in }
import ./boxes {
  SweptBox, around_vertex, boxes_part, encloses_join, inner_boxes_are_apart, joined_three,
  unless_overlapping,
}
import ./budget { Budget }
import ./hull { Point }
import ./motion { Clearance, Motion }
import ./neighbors { Gaps }
import ./pairs { Edge, EdgeEdge, Pair, Triangle, VertexFace }
import ./parting { is_in_range, is_parted_at, split }
import ./patches { Patch, is_between, list_pairs, spans, shares_out }
import ./refits { RefitMeter }
import ./ticks { Grain, Tick, ticks_per_step }

// A pair that one bound couldn't clear for the whole step.
pub data Suspect { pair: Pair, floor: F64 }

pub data Shortlist { suspects: List<Suspect>, too_close: List<Pair> }

// The boxes of a mesh's vertices, and of its patches.
pub type Swept {
  pub readonly patches: [Patch],
  pub readonly vertex_boxes: List<SweptBox>,
  pub readonly patch_boxes: List<SweptBox>,
}
  claim every box in @vertex_boxes { box.has_no_nan() and box.overflows_outward() }
  claim @patch_boxes.size == @patches.size
  claim every i, patch in @patches { is_box_of(@patch_boxes[i], patch.corners, @vertex_boxes) }

// A shortlist in the making, which is complete for the time before `until`. It can't go on once the
// budget has run out.
pub type Scan {
  pub readonly listed: Shortlist,
  pub readonly until: Tick,
  pub readonly has_run_out: Bool,
  pub readonly swept: Swept,
  pub readonly walk: Walk,
  pub readonly start: [Point],
  pub readonly end: [Point],
  pub readonly gaps: Gaps,
  pub readonly triangles: ProofOnly<List<Triangle>>,
  refits: RefitMeter,
}
  claim @swept.is_of(@triangles, @start, @end, @gaps.whole)
  claim @walk.solid_count == @triangles.size and @walk.tree.boxes.size == @swept.patches.size
  claim every fitting in @walk.given { @swept.is_held_by(fitting) }
  claim @listed.is_true_of(@triangles, @start, @end, @gaps)
  claim @listed.is_complete_until(@triangles, @start, @end, @gaps, @until)
  claim @has_run_out or every both in @walk.returned {
    every pair: Pair {
      if is_between(pair, @swept.patches, both.0, both.1) {
        @listed.settles(pair, @start, @end, @gaps, ticks_per_step)
      }
    }
  }

// Two loose vertices never have a pair, so only the `face_count` patches with a face are solid.
// Wherever it pauses is a multiple of `grain`.
pub fn Scan.new(
  patches: [Patch],
  face_count: Size,
  start: [Point],
  end: [Point],
  gaps: Gaps,
  grain: Grain,
  triangles: ProofOnly<List<Triangle>>,
) -> Scan {
  proved require shares_out(patches, triangles, start.size) and makes_sense(start, end, gaps.whole)
  proved require face_count == triangles.size
  claim identical(result.start, start)
    and identical(result.end, end)
    and identical(result.gaps, gaps)
  claim result.triangles == triangles and result.listed.suspects.is_empty()
  claim result.until == 0 and not result.has_run_out

  swept = Swept(patches, start, end, gaps.whole)
  walk = Walk(swept.patch_boxes, face_count, grain)
  proof holds_from_the_start(swept)
  Scan {
    listed: Shortlist { suspects: [], too_close: [] },
    until: 0,
    has_run_out: false,
    swept,
    walk,
    start,
    end,
    gaps,
    triangles,
    refits: RefitMeter(patches.size),
  }
}

// Lists more pairs, until it's complete up to some later tick or the budget runs out.
//
// The caller then judges all the suspects again, up to that tick. So that the judging can't outgrow
// the listing, this doesn't pause until it has spent a unit for each suspect that it began with.
pub fn Scan.extend(edit self, edit budget: Budget) {
  require not @has_run_out
  claim tests_made() == old budget.left - budget.left
  claim @listed.suspects.size - old @listed.suspects.size <= old budget.left - budget.left
  claim if @has_run_out {
    budget.left == 0 and @until == old @until
  } else {
    @until > old @until or @until == ticks_per_step
  }

  @refit_if_due()
  (units, least_work) = (budget.left, @listed.suspects.size)
  var pairs = List<Pair>()
  while not @can_pause(units - budget.left, least_work) {
    @visit_next(edit pairs, edit budget)
    if @has_run_out { return }
  }

  @refits.count(units - budget.left)
  @until = @walk.reached()
  proof is_complete(@listed, @swept, @walk, @triangles, @start, @end, @gaps, @until)
}

fn Scan.refit_if_due(edit self) {
  if @refits.take_due() { @walk.refit(@swept.patch_boxes_from(@walk.agenda.now)) }
}

inline fn Scan.can_pause(self, work: Int, least_work: Size) -> Bool {
  @walk.is_done() or (@walk.reached() > @until and work >= least_work)
}

// Makes the walk's next visit, and if that finds two patches, measures their pairs. A visit costs a
// unit, since there may be very many that yield no pairs. `pairs` is only room to work in.
inline fn Scan.visit_next(edit self, edit pairs: List<Pair>, edit budget: Budget) {
  require not @has_run_out and not @walk.is_done()
  claim tests_made() == old budget.left - budget.left
  claim @listed.suspects.size - old @listed.suspects.size <= old budget.left - budget.left
  claim budget.left <= old budget.left and if @has_run_out { budget.left == 0 }

  if not budget.spend(1) {
    @has_run_out = true
    return
  }

  (a, b) = @walk.visit_next() else return
  @swept.pairs_between(a, b, edit pairs)
  prove every pair in pairs { pair.is_in(@triangles, @start.size) } by {
    spans_only_the_mesh(@swept.patches, @triangles, @start.size, pair, a, b)
  }

  proof the_rest_never_meet(@swept, @triangles, pairs, a, b, @start, @end, @gaps.whole)
  @has_run_out = not @listed.measure_all(pairs, @start, @end, @gaps, edit budget, @triangles)
}

// Measures each pair against its own gap, for a unit. Returns false if the budget ran out.
inline fn Shortlist.measure_all(
  edit self,
  pairs: [Pair],
  start: [Point],
  end: [Point],
  gaps: Gaps,
  edit budget: Budget,
  triangles: ProofOnly<List<Triangle>>,
) -> Bool {
  proved require start.size == end.size and @is_true_of(triangles, start, end, gaps)
  proved require every pair in pairs { pair.is_in(triangles, start.size) }
  claim Motion.clearance.calls.size == old budget.left - budget.left
  claim @suspects.size - old @suspects.size <= old budget.left - budget.left
  claim @is_true_of(triangles, start, end, gaps)
  claim every pair: Pair {
    if (old self).accounts_for(pair, start, end, gaps) { @accounts_for(pair, start, end, gaps) }
  }

  claim if result {
    every pair in pairs { @accounts_for(pair, start, end, gaps) }
  } else {
    budget.left == 0
  }

  for pair in pairs {
    invariant @is_true_of(triangles, start, end, gaps)
    invariant every other: Pair {
      if (old self).accounts_for(other, start, end, gaps) { @accounts_for(other, start, end, gaps) }
    }

    if not budget.spend(1) { return false }
    @measure(pair, start, end, gaps)
  }

  true
}

fn Shortlist.measure(edit self, pair: Pair, start: [Point], end: [Point], gaps: Gaps) {
  proved require pair.is_within(start.size) and pair.is_within(end.size)
  claim Motion.clearance.calls.size == 1 and @suspects.size <= old @suspects.size + 1
  claim @accounts_for(pair, start, end, gaps)
  claim every other: Pair {
    if (old self).accounts_for(other, start, end, gaps) { @accounts_for(other, start, end, gaps) }
  }

  claim every triangles: List<Triangle> {
    if (old self).is_true_of(triangles, start, end, gaps) and pair.is_in(triangles, start.size) {
      @is_true_of(triangles, start, end, gaps)
    }
  }

  clearance = Motion(pair, start, end).clearance(gaps.of(pair))
  if clearance.is_too_close { @too_close.push(pair) }
  if not clearance.is_plainly_clear { @suspects.push(Suspect { pair, floor: clearance.floor }) }
}

pub fn Swept.new(patches: [Patch], start: [Point], end: [Point], gap: F64) -> Swept {
  proved require makes_sense(start, end, gap)
  claim result.patches == patches and result.vertex_boxes.size == start.size
  claim every vertex, box in result.vertex_boxes {
    identical(box, around_vertex(start[vertex], end[vertex], gap))
  }

  claim every box in result.patch_boxes { box.has_no_nan() }

  vertex_boxes =
    List.filled_by(start.size, vertex => around_vertex(start[vertex], end[vertex], gap))
  patch_boxes = patches.map(patch => box_of(patch.corners, vertex_boxes))
  Swept { patches, vertex_boxes, patch_boxes }
}

// The patches' boxes for only the time from this tick on.
fn Swept.patch_boxes_from(self, since: Tick) -> List<SweptBox> {
  proved require since < ticks_per_step
  claim @is_held_by(Fitting { boxes: result, since })
  claim every box in result { box.has_no_nan() }

  rest = @vertex_boxes.map(box => box.cut_once(since))
  boxes = @patches.map(patch => box_of(patch.corners, rest))
  proof holds_the_rest(self, rest, boxes, since)
  boxes
}

inline fn box_of(corners: Triangle, boxes: [SweptBox]) -> SweptBox {
  [a, b, c] = corners
  boxes[a].join(boxes[b]).join(boxes[c])
}

// Replaces `pairs` with those that have a feature from each patch, and whose boxes may overlap.
inline fn Swept.pairs_between(self, a: Size, b: Size, edit pairs: List<Pair>) {
  claim every pair: Pair {
    pairs.has(pair) == (is_between(pair, @patches, a, b) and @keeps(pair, a, b))
  }

  // Timing drops those that never overlap along all three axes at once, which is common for patches
  // that pass each other at a slant. For two that begin close, measuring their pairs is quicker.
  if @patch_boxes[a].is_worth_timing(@patch_boxes[b]) {
    list_pairs(@patches, a, b, edit pairs, pair => @first_overlap(pair) < ticks_per_step)
  } else {
    list_pairs(@patches, a, b, edit pairs, pair => @may_overlap(pair))
  }
}

inline fn Swept.may_overlap(self, pair: Pair) -> Bool {
  claim every a: Size, b: Size {
    if spans(pair, @patches, a, b) { result == @has_overlap(pair) }
  }

  (first, second) = @boxes_of(pair)
  first.may_overlap(second)
}

fn Swept.first_overlap(self, pair: Pair) -> Tick {
  (first, second) = @boxes_of(pair)
  first.first_overlap(second, since: 0)
}

inline fn Swept.boxes_of(self, pair: Pair) -> (SweptBox, SweptBox) {
  match pair {
    :vertex_face(VertexFace { vertex, face, .. }) => (@vertex_boxes[vertex], @patch_boxes[face])
    :edge_edge(EdgeEdge { first, second }) => (@edge_box(first), @edge_box(second))
  }
}

pub fn Swept.edge_box(self, edge: Edge) -> SweptBox {
  @vertex_boxes[edge.low].join(@vertex_boxes[edge.high])
}

// How many pairs of the tree's nodes, of patches and of features have been tested so far.
pub spec fn tests_made() -> Int {
  box_tree.tests_made() + Swept.pairs_between.calls.size + Motion.clearance.calls.size
}

pub spec fn makes_sense(start: [Point], end: [Point], gap: F64) -> Bool {
  start.size == end.size
    and start.all(point => point.is_finite())
    and end.all(point => point.is_finite())
    and gap.is_finite()
    and gap >= 0.0
}

// Two boxes that hold the pair's features from some tick on, and the gap, are apart at this one.
pub spec fn has_boxes_apart_at(
  pair: Pair,
  start: [Point],
  end: [Point],
  gap: F64,
  tick: Int,
) -> Bool {
  opaque
  any first: SweptBox, second: SweptBox, since: Tick {
    first.is_apart_at(second, since, tick)
      and are_around(first, second, pair, start, end, gap, since)
  }
}

spec fn are_around(
  first: SweptBox,
  second: SweptBox,
  pair: Pair,
  start: [Point],
  end: [Point],
  gap: F64,
  since: Tick,
) -> Bool {
  pair.is_within(start.size) and pair.is_within(end.size) and every k, vertex in pair.vertices() {
    (if k < split(pair) { first } else { second }).encloses(
      around_vertex(start[vertex], end[vertex], gap).cut_once(since)
    )
  }
}

pub spec fn clearance_of(pair: Pair, start: [Point], end: [Point], gap: F64) -> Clearance? {
  opaque
  if pair.is_within(start.size) and pair.is_within(end.size) {
    Motion(pair, start, end).clearance(gap)
  } else {
    none
  }
}

// It has only this mesh's pairs, and what it says of each is what was measured.
pub spec fn Shortlist.is_true_of(
  self,
  triangles: [Triangle],
  start: [Point],
  end: [Point],
  gaps: Gaps,
) -> Bool {
  (every pair in @too_close {
    pair.is_in(triangles, start.size)
      and clearance_of(pair, start, end, gaps.of(pair)) is some(clearance)
      and clearance.is_too_close
  })
    and every suspect in @suspects {
      suspect.pair.is_in(triangles, start.size)
        and clearance_of(suspect.pair, start, end, gaps.of(suspect.pair)) is some(clearance)
        and identical(suspect.floor, clearance.floor)
    }
}

pub spec fn Shortlist.is_complete_until(
  self,
  triangles: [Triangle],
  start: [Point],
  end: [Point],
  gaps: Gaps,
  until: Int,
) -> Bool {
  every pair: Pair {
    if pair.is_in(triangles, start.size) { @settles(pair, start, end, gaps, until) }
  }
}

// The pair has been measured, or else its boxes are apart before this tick.
pub spec fn Shortlist.settles(
  self,
  pair: Pair,
  start: [Point],
  end: [Point],
  gaps: Gaps,
  until: Int,
) -> Bool {
  @accounts_for(pair, start, end, gaps)
    or has_boxes_apart_until(pair, start, end, gaps.whole, until)
}

pub spec fn has_boxes_apart_until(
  pair: Pair,
  start: [Point],
  end: [Point],
  gap: F64,
  until: Int,
) -> Bool {
  every tick in 0..until { has_boxes_apart_at(pair, start, end, gap, tick) }
}

// The pair is in each list that it belongs in.
pub spec fn Shortlist.accounts_for(
  self,
  pair: Pair,
  start: [Point],
  end: [Point],
  gaps: Gaps,
) -> Bool {
  clearance_of(pair, start, end, gaps.of(pair)) is some(clearance)
    and (not clearance.is_too_close or @too_close.has(pair))
    and (clearance.is_plainly_clear or any suspect in @suspects { suspect.pair == pair })
}
