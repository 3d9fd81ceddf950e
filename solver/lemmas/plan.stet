// Carries what's proved of one cell's sorting down all the levels of a branch.
part of plan

spec fn is_plan_of(all: [Sorted], plan: [Interactions]) -> Bool {
  plan.size == all.size and every index, lists in plan {
    lists.far == all[index].far and lists.near == all[index].near
  }
}

// Whether `inherited` is what the cells from `first` on left to their children.
spec fn is_left_by(all: [Sorted], first: Int, inherited: [List<u32>]) -> Bool {
  first >= 0
    and first + inherited.size == all.size
    and every at, sources in inherited { sources == all[first + at].deferred }
}

// Whether a cell's lists hold just what its parent left it.
spec fn keeps_its_share(cells: [Cell], part: Branch, all: [Sorted], index: Int) -> Bool {
  if not (0 <= index < min(all.size, part.cells.size)) { return false }
  cell = part.cells[index]
  if index == 0 { return all[0].sorts_out(cells, cell, [0]) }
  cell.parent < index and all[index].sorts_out(cells, cell, all[cell.parent].deferred)
}

// A cell has heard each of the root's particles once, or else leaves it to its children.
proof fn heard_or_left(
  cells: [Cell],
  part: Branch,
  all: [Sorted],
  plan: [Interactions],
  index: Int,
  spot: Size,
) {
  require is_plan_of(all, plan), 0 <= index < all.size
  require every each in 0..all.size { keeps_its_share(cells, part, all, each) }
  decreases index
  claim times_far(cells, part, plan, index, spot)
      + times(cells, all[index].near, spot)
      + times(cells, all[index].deferred, spot)
    == Int(holds(cells, 0, spot))

  if index > 0 {
    parent = part.cells[index].parent
    heard_or_left(cells, part, all, plan, parent, spot)
  }
}

proof fn leaves_hear_once(cells: [Cell], part: Branch, all: [Sorted], plan: [Interactions]) {
  require is_plan_of(all, plan), all.size == part.cells.size
  require every each in 0..all.size { keeps_its_share(cells, part, all, each) }
  claim every leaf, cell in part.cells {
    every spot: Size {
      if cell.is_leaf() and holds(cells, 0, spot) {
        times(cells, plan[leaf].near, spot) + times_far(cells, part, plan, leaf, spot) == 1
      }
    }
  } by {
    heard_or_left(cells, part, all, plan, leaf, spot)
  }
}
