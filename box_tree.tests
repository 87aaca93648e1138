import random { Rng }
import vectors { vec3 }
import ./boxes { around_vertex }
import ./support/awkward

fn overlaps_by_tree(boxes: [SweptBox], solid_count: Size) -> List<(Int, Int)> {
  var found = List<(Int, Int)>(), walk = Walk(boxes, solid_count, 1)
  while not walk.is_done() {
    if walk.visit_next() is some((a, b)) { found.push((min(a, b), max(a, b))) }
  }

  found.sorted()
}

fn overlaps_by_loop(boxes: [SweptBox], solid_count: Size) -> List<(Int, Int)> {
  var found = List<(Int, Int)>()
  for a in 0..solid_count {
    for b in a + 1..boxes.size {
      if boxes[a].rough_first_overlap(boxes[b], since: 0) < ticks_per_step { found.push((a, b)) }
    }
  }

  found
}

test "the tree finds the same overlaps as a plain loop, once each" (seed: u64, count: u8) {
  var rng = random.new(seed)
  speed = awkward.size(edit rng)
  boxes = List.filled_by(count, _ => {
    start = awkward.point(edit rng)
    around_vertex(start, start + awkward.point(edit rng) * speed, rng.float() * 0.1)
  })

  for solid_count in [boxes.size, rng.below(boxes.size + 1), 0] {
    expect overlaps_by_tree(boxes, solid_count) == overlaps_by_loop(boxes, solid_count)
  }
}

test "each overlap is returned in the grain of its rough first tick" (seed: u64, count: u8) {
  var rng = random.new(seed)
  grain = 1 << rng.below(53)
  boxes = List.filled_by(count / 4, _ => {
    around_vertex(awkward.point(edit rng), awkward.point(edit rng), rng.float() * 0.1)
  })

  var walk = Walk(boxes, rng.below(boxes.size + 1), grain)
  while not walk.is_done() {
    before = walk.reached()
    (a, b) = walk.visit_next() else continue
    overlap = boxes[a].rough_first_overlap(boxes[b], since: 0)
    expect before <= walk.agenda.now == overlap - overlap % grain
  }
}

test "a walk that's refitted on the way still returns each overlap, once" (seed: u64, count: u8) {
  var rng = random.new(seed)
  boxes = List.filled_by(count / 4, _ => {
    around_vertex(awkward.point(edit rng), awkward.point(edit rng), rng.float() * 0.1)
  })

  solid_count = rng.below(boxes.size + 1)
  var walk = Walk(boxes, solid_count, 1 << 32), found = List<(Int, Int)>()
  while not walk.is_done() {
    if rng.chance(0.05) { walk.refit(boxes.map(box => box.cut_once(walk.agenda.now))) }
    if walk.visit_next() is some((a, b)) { found.push((min(a, b), max(a, b))) }
  }

  expect Set.of(found).size == found.size
  expect found.all(((a, b)) => a < solid_count and boxes[a].may_overlap(boxes[b]))
  for (a, b) in overlaps_by_loop(boxes, solid_count) {
    expect found.has((a, b)) or boxes[a].first_overlap(boxes[b], since: 0) == ticks_per_step
  }
}

// Along one axis the boxes stay in a row, with room between them. Along each of the others they're
// any size, and are scattered any distance, at the start and again at the end.
fn in_a_row(edit rng: Rng, count: Int) -> List<SweptBox> {
  var boxes = List.filled(count, SweptBox { low: [0.0; 6], high: [0.0; 6] })
  row_axis = rng.below(3)
  for k in 0..6 {
    (width, scatter) = (awkward.size(edit rng), awkward.size(edit rng))
    spacing = (1.0).ldexp(-rng.below(30))
    for place, edit box in boxes {
      box.low[k] = if k % 3 == row_axis { F64(place) * spacing } else { rng.float() * scatter }
      box.high[k] = box.low[k] + if k % 3 == row_axis { 0.5 * spacing } else { width }
    }
  }

  rng.shuffle(edit boxes)
  boxes
}

test "boxes that one axis parts take a few comparisons each, whatever the others do" (seed: u64) {
  var rng = random.new(seed)
  count = 2000
  var walk = Walk(in_a_row(edit rng, count), count, 1), comparisons = 0
  while not walk.is_done() {
    expect walk.visit_next() is none
    comparisons += 1
  }

  expect comparisons <= 20 * count
}

test "boxes that are being pressed flat take a few comparisons each, until they first overlap" {
  var rng = random.new(1)
  count = 2000
  boxes = List.filled_by(count, layer => {
    corner = vec3(rng.float(), rng.float(), 0.0)
    start = corner + vec3(0.0, 0.0, 1e-6 * F64(layer))
    around_vertex(start, corner, 1e-7)
      .join(around_vertex(start + vec3(2.0, 2.0, 0.0), corner + vec3(2.0, 2.0, 0.0), 1e-7))
  })

  var walk = Walk(boxes, count, 1 << 32), comparisons = 0
  while walk.visit_next() is none { comparisons += 1 }
  expect comparisons <= 20 * count
}

test "boxes may be identical, or have walls at infinity" {
  (x, gap) = each((1.0, 0.0), (F64.max_value(), F64.max_value()))
  boxes = List.filled(20, around_vertex(vec3(x, -x, 0.0), vec3(-x, x, 0.0), gap))
  expect overlaps_by_tree(boxes, 20) == overlaps_by_loop(boxes, 20)
  expect overlaps_by_tree(boxes, 20).size == 190
}

expect has_every_index([2, 0, 1], 3) and not has_every_index([2, 0, 2], 3)
