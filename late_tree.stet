// A tree of boxes that follows the vertices as they're stopped. Its shape stays as a step builds
// it, and a stop changes only the boxes above the vertex's own patches.

import ./box_tree { BoxTree }
import ./hull { Point }
import ./late_boxes { LateBox }
import ./patches { Patch }
import ./paths { Paths, Round }
import ./search { Tick }
import ./shortlist { Swept, makes_sense }

// What's known of a patch, or of all those under a node. `round` is the latest that changed any.
pub data Extent { bounds: LateBox, round: Round, is_moving: Bool }

// `places` has each patch's extent, in the tree's order, and `places_of` has the places of the
// patches around each vertex.
pub type LateTree {
  pub readonly patches: [Patch],
  pub readonly shape: BoxTree,
  pub readonly nodes: List<Extent>,
  pub readonly places: List<Extent>,
  vertices: List<LateBox>,
  places_of: List<List<Size>>,
}

// The tree as it is before any stop. The first `face_count` patches are those with a face.
pub fn LateTree.new(
  patches: [Patch],
  face_count: Size,
  start: [Point],
  end: [Point],
  gap: F64,
) -> LateTree {
  proved require makes_sense(start, end, gap) and face_count <= patches.size

  swept = Swept(patches, start, end, gap)
  shape = BoxTree(swept.patch_boxes, face_count)
  var places = List<Extent>(), places_of = List.filled(start.size, List<Size>())
  for place, index in shape.indexes {
    corners = patches[index].corners
    for vertex in corners { places_of[vertex].push(place) }
    places.push(Extent {
      bounds: LateBox { box: shape.boxes[place], since: 0 },
      round: 0,
      is_moving: corners.any(vertex => start[vertex] != end[vertex]),
    })
  }

  nodes = shape.nodes.map(node => Extent {
    bounds: LateBox { box: node.box, since: 0 },
    round: 0,
    is_moving: places[node.from..node.to].any(place => place.is_moving),
  })

  vertices = swept.vertex_boxes.map(box => LateBox { box, since: 0 })
  LateTree { patches, shape, nodes, places, vertices, places_of }
}

// Takes in that these vertices, which were moving, have just been stopped. From now on the tree
// only covers the time from `at`.
pub fn LateTree.refit(edit self, stopped: [Int], at: Tick, paths: Paths) {
  var changed = List<Size>()
  for vertex in stopped {
    @vertices[vertex] = @vertices[vertex].stopped_at(at)
    changed.extend(@places_of[vertex])
  }

  changed.sort()
  changed.dedup()
  for place in changed {
    corners = @patches[@shape.indexes[place]].corners
    [a, b, c] = corners
    box = @vertices[a].from(at).join(@vertices[b].from(at)).join(@vertices[c].from(at))
    @places[place] = Extent {
      bounds: LateBox { box, since: at },
      round: paths.round_of(corners),
      is_moving: corners.any(vertex => paths.is_moving(vertex)),
    }
  }

  solid_count = changed.partition_point(place => @patches[@shape.indexes[place]].has_face)
  @refit_under(0, changed[..solid_count], at)
  @refit_under(@shape.loose_root, changed[solid_count..], at)
}

// `changed` has the places under this node that have changed, in order.
fn LateTree.refit_under(edit self, index: Size, changed: [Size], at: Tick) {
  decreases @shape.nodes.size - index

  if changed.is_empty() { return }
  node = @shape.nodes[index]
  if node.is_leaf() {
    var extent = @places[node.from]
    for place in node.from..node.to { extent = extent.join(@places[place], at) }
    @nodes[index] = extent
    return
  }

  (left, right) = node.children(index)
  count = changed.partition_point(place => place < @shape.nodes[right].from)
  @refit_under(left, changed[..count], at)
  @refit_under(right, changed[count..], at)
  @nodes[index] = @nodes[left].join(@nodes[right], at)
}

fn Extent.join(self, other: Extent, at: Tick) -> Extent {
  Extent {
    bounds: LateBox { box: @bounds.from(at).join(other.bounds.from(at)), since: at },
    round: max(@round, other.round),
    is_moving: @is_moving or other.is_moving,
  }
}
