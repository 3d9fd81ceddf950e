// Shows that the leaves which are evaluated are just those of their branch.
part of passes

spec fn times_listed(cells: [Cell], indexes: [Size], spot: Int) -> Int {
  indexes.count(index => index < cells.size and cells[index].holds(spot))
}

// Whether `indexes` names the leaves among the first `done` cells.
spec fn lists_leaves(cells: [Cell], indexes: [Size], done: Int) -> Bool {
  0 <= done <= cells.size
    and (every index in indexes { index < cells.size and cells[index].is_leaf() })
    and every spot: Size {
      times_listed(cells, indexes, spot) == branch.leaves_holding(cells[..done], spot)
    }
}

// Whether each leaf has a rate for each place of the cell that's listed for it.
spec fn have_places_of(cells: [Cell], indexes: [Size], leaves: [Leaf]) -> Bool {
  leaves.size == indexes.size and every at, index in indexes {
    index < cells.size
      and leaves[at].start == cells[index].start
      and leaves[at].end() == cells[index].end
  }
}

proof fn held_as_listed(cells: [Cell], indexes: [Size], leaves: [Leaf], n: Int, spot: Size) {
  require have_places_of(cells, indexes, leaves), 0 <= n <= leaves.size
  decreases n
  claim delivery.times_held(leaves[..n], spot) == times_listed(cells, indexes[..n], spot)

  if n > 0 { held_as_listed(cells, indexes, leaves, n - 1, spot) }
}

proof fn leaves_cover_branch(tree: Octree, part: Branch, indexes: [Size], leaves: [Leaf]) {
  require lists_leaves(part.cells, indexes, part.cells.size)
  require have_places_of(part.cells, indexes, leaves)
  require every cell in part.cells {
    if cell.is_leaf() { octree.rises(tree.order, cell.start, cell.end) }
  }

  claim are_leaves_of(tree, part, leaves)

  prove every place: Size {
    delivery.times_held(leaves, place) == Int(part.start <= place < part.end)
  } by {
    held_as_listed(part.cells, indexes, leaves, leaves.size, place)
  }
}
