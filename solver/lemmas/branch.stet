// What's true of a branch while it's being built, and the lemmas that keep it so.
part of branch

spec fn cells_holding(cells: [Cell], spot: Int) -> Int { cells.count(cell => cell.holds(spot)) }

// Whether a cell's children, if it has any, are at least this far into the tree.
spec fn is_past(cell: Cell, index: Int) -> Bool { cell.is_leaf() or cell.first_child >= index }

// This is `is_cut`, for a copy of one of the tree's cells.
spec fn is_cut_below(cells: [Cell], cell: Cell, place: Int) -> Bool {
  not (cell.start < place < cell.end)
    or (not cell.is_leaf()
      and every child in cell.first_child..cell.child_end { is_cut(cells, child, place) })
}

// Whether a cell belongs in the branch, and still names its children in the tree.
spec fn is_waiting(tree: Octree, start: Size, end: Size, cell: Cell) -> Bool {
  start < end
    and cell.start < end
    and start < cell.end
    and is_cut_below(tree.cells, cell, start)
    and is_cut_below(tree.cells, cell, end)
    and if cell.is_leaf() {
      octree.rises(tree.order, cell.start, cell.end)
    } else {
      octree.is_shared_by_children(tree.cells, cell)
    }
}

spec fn is_done(tree: Octree, start: Size, end: Size, cell: Cell) -> Bool {
  not cell.is_leaf()
    or (start <= cell.start and cell.end <= end and octree.rises(tree.order, cell.start, cell.end))
}

// The first `done` cells have their children. Each place is in one of those that's a leaf, or else
// in one of the rest.
spec fn is_partly_built(tree: Octree, start: Size, end: Size, cells: [Cell], done: Int) -> Bool {
  0 <= done <= cells.size
    and is_linked(cells, done)
    and (every at in 0..done { is_done(tree, start, end, cells[at]) })
    and (every at in done..cells.size { is_waiting(tree, start, end, cells[at]) })
    and (every at in 0..done { cells[at].child_end <= cells.size })
    and every spot in start..end {
      leaves_holding(cells[..done], spot) + cells_holding(cells[done..], spot) == 1
    }
}

spec fn has_children_added(
  tree: Octree,
  start: Size,
  end: Size,
  cell: Cell,
  parent: Int,
  before: [Cell],
  grown: [Cell],
) -> Bool {
  before.size <= grown.size
    and (every at, each in before { identical(grown[at], each) })
    and cell.is_leaf() == (grown.size == before.size)
    and (every at in before.size..grown.size {
      grown[at].parent == parent
        and is_past(grown[at], cell.first_child + 1)
        and is_waiting(tree, start, end, grown[at])
    })
    and every spot in start..end {
      cells_holding(grown[before.size..], spot) == Int(cell.holds(spot) and not cell.is_leaf())
    }
}

proof fn one_more_is_done(
  tree: Octree,
  start: Size,
  end: Size,
  before: [Cell],
  grown: [Cell],
  cells: [Cell],
  parent: Size,
) {
  require parent < before.size, is_partly_built(tree, start, end, before, parent)
  require has_children_added(tree, start, end, before[parent], parent, before, grown)
  require cells.size == grown.size, identical(cells, grown.with_item_at(parent, cells[parent]))
  require cells[parent].first_child == before.size, cells[parent].child_end == cells.size
  require cells[parent].start == before[parent].start, cells[parent].end == before[parent].end
  require cells[parent].parent == before[parent].parent
  claim is_partly_built(tree, start, end, cells, parent + 1)

  prove identical(cells[..parent + 1], before[..parent] + [cells[parent]])
  prove identical(cells[parent + 1..], before[parent + 1..] + grown[before.size..])
}

proof fn is_finished(tree: Octree, start: Size, end: Size, cells: [Cell]) {
  require is_partly_built(tree, start, end, cells, cells.size)
  claim every spot: Int { leaves_holding(cells, spot) == Int(start <= spot < end) }
}

proof fn child_waits(tree: Octree, start: Size, end: Size, cell: Cell, index: Int, parent: Size) {
  require is_waiting(tree, start, end, cell), cell.first_child <= index < cell.child_end
  require index < tree.cells.size, tree.cells[index].start < end, start < tree.cells[index].end
  claim is_waiting(tree, start, end, Cell { ..tree.cells[index], parent })
  claim is_past(tree.cells[index], index + 1)

  prove is_cut(tree.cells, index, start) and is_cut(tree.cells, index, end)
}

// A cut through a child misses its siblings.
proof fn cuts_its_parent(cells: [Cell], parent: Size, child: Size, cut: Int) {
  require octree.is_shared_out(cells), parent < cells.size, child < cells.size
  require cells[parent].first_child <= child < cells[parent].child_end
  require cells[child].start <= cut <= cells[child].end, is_cut(cells, child, cut)
  claim cells[parent].start <= cut <= cells[parent].end and is_cut(cells, parent, cut)
}
