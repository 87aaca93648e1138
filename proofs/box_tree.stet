// Why a walk loses no overlap, and leaves none until after its time.

part of box_tree

proof fn stay_apart_inside(tree: BoxTree, i: Int, j: Int, a: SweptBox, b: SweptBox, until: Int) {
  require 0 <= i < tree.boxes.size, 0 <= j < tree.boxes.size
  require a.encloses(tree.boxes[i]), b.encloses(tree.boxes[j])
  require every tick in tree.since..until { a.is_apart_at(b, tree.since, tick) }
  claim tree.is_apart_until(i, j, until)

  prove every tick in tree.since..until {
    tree.boxes[i].is_apart_at(tree.boxes[j], tree.since, tick)
  } by {
    inner_boxes_are_apart(tree.boxes[i], tree.boxes[j], a, b, tree.since, tick)
  }
}

// A refit takes nothing away from what the earlier boxes showed.
proof fn stays_ahead(
  before: BoxTree,
  after: BoxTree,
  i: Int,
  j: Int,
  agenda: Agenda,
  given: [Fitting],
  fitting: Fitting,
) {
  require after.has_shape_of(before), before.is_ahead(i, j, agenda, given)
  claim after.is_ahead(i, j, agenda, given + [fitting])
}

spec fn BoxTree.is_fitted_to(self, given: [Fitting]) -> Bool {
  given.last() is some(last) and last.since == @since and @has_boxes_of(last.boxes)
}

// Once a visit has been put off or opened, all that it led to is still ahead.
proof fn replaces_visit(
  tree: BoxTree,
  before: Agenda,
  after: Agenda,
  visit: Visit,
  given: [Fitting],
  overlap: Tick,
) {
  require tree.is_fitted_to(given), tree.since <= visit.due
  require every other: Visit {
    if before.has(other) { after.has(other) or other == visit }
  }

  claim every j in 0..tree.boxes.size, i in 0..j {
    if tree.is_ahead(i, j, before, given)
        and (not tree.leads_to(visit.both, i, j)
          or tree.is_handed_on(i, j, after, visit, overlap)) {
      tree.is_ahead(i, j, after, given)
    }
  }
}

spec fn BoxTree.is_handed_on(
  self,
  i: Int,
  j: Int,
  agenda: Agenda,
  visit: Visit,
  overlap: Tick,
) -> Bool {
  (agenda.now == visit.due and @is_at_hand(i, j, agenda))
    or (@is_apart_until(i, j, overlap) and any due: Tick {
      due <= overlap and agenda.has(Visit { both: visit.both, due })
    })
}
