// Why a walk loses no overlap, and leaves none until after its time.

part of box_tree

// A node stays sound if more is added to the tree, or if an earlier node changes.
proof fn stays_sound(before: BoxTree, after: BoxTree, at: Int) {
  require before.is_sound_at(at)
  require before.nodes.size <= after.nodes.size, before.boxes.size <= after.boxes.size
  require every i in at..before.nodes.size { identical(after.nodes[i], before.nodes[i]) }
  require every i in 0..before.boxes.size { identical(after.boxes[i], before.boxes[i]) }
  claim after.is_sound_at(at)
}

proof fn stay_apart_inside(
  tree: BoxTree,
  i: Int,
  j: Int,
  a: SweptBox,
  b: SweptBox,
  since: Tick,
  until: Int,
) {
  require 0 <= i < tree.boxes.size, 0 <= j < tree.boxes.size
  require a.encloses(tree.boxes[i]), b.encloses(tree.boxes[j])
  require every tick in since..until { a.is_apart_at(b, since, tick) }
  claim tree.is_apart_until(i, j, since, until)

  prove every tick in since..until { tree.boxes[i].is_apart_at(tree.boxes[j], since, tick) } by {
    inner_boxes_are_apart(tree.boxes[i], tree.boxes[j], a, b, since, tick)
  }
}

proof fn are_apart_sooner(given: [Fitting], a: Int, b: Int, sooner: Int, until: Int) {
  require sooner <= until, are_apart_in(given, a, b, until)
  claim are_apart_in(given, a, b, sooner)
}

// No visit is overdue, so whatever is ahead hasn't overlapped yet.
proof fn is_apart_so_far(
  tree: BoxTree,
  i: Int,
  j: Int,
  agenda: Agenda,
  given: [Fitting],
  until: Tick,
) {
  require tree.is_ahead(i, j, agenda, given), agenda.is_empty() or until <= agenda.now
  claim are_apart_in(given, tree.indexes[i], tree.indexes[j], until)

  prove every due: Tick {
    if until <= due and are_apart_in(given, tree.indexes[i], tree.indexes[j], due) {
      are_apart_in(given, tree.indexes[i], tree.indexes[j], until)
    }
  } by {
    are_apart_sooner(given, tree.indexes[i], tree.indexes[j], until, due)
  }
}

// A refit takes nothing away from what the earlier boxes showed.
proof fn stays_ahead(
  before: BoxTree,
  after: BoxTree,
  i: Int,
  j: Int,
  agenda: Agenda,
  given: [Fitting],
  fitting: Fitting,
) {
  require after.has_shape_of(before), before.is_ahead(i, j, agenda, given)
  claim after.is_ahead(i, j, agenda, given + [fitting])

  (a, b) = (before.indexes[i], before.indexes[j])
  prove every due: Tick {
    if are_apart_in(given, a, b, due) { are_apart_in(given + [fitting], a, b, due) }
  }

  prove every both: Both {
    if before.leads_to(both, i, j) { after.leads_to(both, i, j) }
  }
}

spec fn BoxTree.is_fitted_to(self, given: [Fitting], since: Tick) -> Bool {
  given.last() is some(last) and last.since == since and @has_boxes_of(last.boxes)
}

// The tree's own boxes carry on from where the earlier ones left off.
proof fn are_apart_longer(
  tree: BoxTree,
  i: Int,
  j: Int,
  given: [Fitting],
  since: Tick,
  now: Tick,
  until: Tick,
) {
  require tree.is_fitted_to(given, since),
    since <= now,
    0 <= i < tree.boxes.size,
    0 <= j < tree.boxes.size
  require are_apart_in(given, tree.indexes[i], tree.indexes[j], now),
    tree.is_apart_until(i, j, since, until)
  claim are_apart_in(given, tree.indexes[i], tree.indexes[j], until)

  prove every tick in now..until {
    given[given.size - 1].parts(tree.indexes[i], tree.indexes[j], tick)
  }
}

// Once a visit has been put off or opened, all that it led to is still ahead.
proof fn replaces_visit(
  tree: BoxTree,
  before: Agenda,
  after: Agenda,
  visit: Visit,
  given: [Fitting],
  since: Tick,
  overlap: Tick,
) {
  require tree.is_fitted_to(given, since), since <= visit.due
  require every other: Visit {
    if before.has(other) { after.has(other) or other == visit }
  }

  claim every j in 0..tree.boxes.size, i in 0..j {
    if tree.is_ahead(i, j, before, given)
        and (not tree.leads_to(visit.both, i, j)
          or tree.is_handed_on(i, j, after, visit, since, overlap)) {
      tree.is_ahead(i, j, after, given)
    }
  } by {
    (a, b) = (tree.indexes[i], tree.indexes[j])
    if tree.leads_to(visit.both, i, j) and are_apart_in(given, a, b, visit.due) {
      if tree.is_apart_until(i, j, since, ticks_per_step) {
        are_apart_longer(tree, i, j, given, since, visit.due, ticks_per_step)
      }

      if tree.is_apart_until(i, j, since, overlap) {
        are_apart_longer(tree, i, j, given, since, visit.due, overlap)
        prove every due: Tick {
          if due <= overlap { are_apart_in(given, a, b, due) }
        } by {
          are_apart_sooner(given, a, b, due, overlap)
        }
      }
    }
  }
}

spec fn BoxTree.is_handed_on(
  self,
  i: Int,
  j: Int,
  agenda: Agenda,
  visit: Visit,
  since: Tick,
  overlap: Tick,
) -> Bool {
  (agenda.now == visit.due and @is_at_hand(i, j, since, agenda))
    or (@is_apart_until(i, j, since, overlap) and any due: Tick {
      due <= overlap and agenda.has(Visit { both: visit.both, due })
    })
}
