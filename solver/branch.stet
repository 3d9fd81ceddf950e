// Cuts an octree into branches, which can be evaluated one after another in little memory.
part lemmas/branch

import ./octree { Cell, Octree }

// The leaves that hold the places `start..end`, and all of their ancestors. These cells are
// numbered afresh, a level at a time, and each has only those of its children that are in the
// branch.
pub type Branch {
  pub readonly start: Size,
  pub readonly end: Size,
  pub readonly cells: List<Cell>,
  pub readonly level_bounds: List<Size>,
}
  // Each of its places is in just one of its leaves, and no other place is in any.
  claim every spot: Int { leaves_holding(@cells, spot) == Int(@start <= spot < @end) }
  // Each cell but the root is among its parent's children, and nobody else's, one level down.
  claim is_linked(@cells, @cells.size)
  claim is_in_levels(@cells, @level_bounds)
  claim @level_bounds.size >= 2 and @level_bounds[@level_bounds.size - 1] == @cells.size

pub spec fn leaves_holding(cells: [Cell], spot: Int) -> Int {
  cells.count(cell => cell.is_leaf() and cell.holds(spot))
}

// Whether parents and children name each other, where only the first `done` cells have any yet.
pub spec fn is_linked(cells: [Cell], done: Int) -> Bool {
  every child, cell in cells {
    (if child == 0 { cell.parent == 0 } else { cell.parent < min(child, done) })
      and every index, other in cells {
        if index < done {
          (other.first_child <= child < other.child_end) == (child > 0 and index == cell.parent)
        }
      }
  }
}

// Whether the root has a level to itself, and each other level's parents are in the one above.
pub spec fn is_in_levels(cells: [Cell], bounds: [Size]) -> Bool {
  bounds.size > 0
    and bounds[0] == 0
    and (bounds.size == 1 or bounds[1] == 1)
    and (every k in 1..bounds.size { bounds[k - 1] < bounds[k] <= cells.size })
    and every k in 2..bounds.size {
      every index, cell in cells {
        if bounds[k - 1] <= index < bounds[k] { bounds[k - 2] <= cell.parent < bounds[k - 1] }
      }
    }
}

pub fn Branch.depth(self) -> Int { @level_bounds.size - 1 }

// Whether no leaf under a cell has places on both sides of `place`.
pub spec fn is_cut(cells: [Cell], index: Int, place: Int) -> Bool {
  decreases cells.size - index

  cell = cells.get(index) else return false
  if not (cell.start < place < cell.end) { return true }
  index < cell.first_child < cell.child_end <= cells.size
    and every child in cell.first_child..cell.child_end { is_cut(cells, child, place) }
}

// Returns where to cut a tree into branches of about `size` places each.
pub fn cuts_of(tree: Octree, size: Size) -> List<Size> {
  require size > 0
  claim terminates

  // They run from the first place to the last with no gap or overlap, and cut no leaf in two.
  claim result.size > 0 and result[0] == 0 and result[result.size - 1] == tree.order.size
  claim every k in 1..result.size { result[k - 1] < result[k] }
  claim every cut in result { cut <= tree.order.size and is_cut(tree.cells, 0, cut) }

  var cuts: List<Size> = [0]
  for step in 1..tree.order.size.ceil_div(size) {
    cut = next_leaf_start(tree.cells, step * size)
    if cuts[cuts.size - 1] < cut < tree.order.size { cuts.push(cut) }
  }

  cuts.push(tree.order.size)
  cuts
}

// Returns the branch between two cuts.
internal fn of(tree: Octree, start: Size, end: Size) -> Branch {
  proved require start < end <= tree.order.size
  proved require is_cut(tree.cells, 0, start) and is_cut(tree.cells, 0, end)
  claim terminates
  claim result.start == start and result.end == end
  claim every cell in result.cells {
    if cell.is_leaf() { octree.rises(tree.order, cell.start, cell.end) }
  }

  var cells: List<Cell> = [tree.cells[0]], level_bounds: List<Size> = [0], done = 0
  while done < cells.size {
    // Children come after their parent, so no tree has more levels than cells.
    decreases tree.cells.size + 1 - level_bounds.size

    // Each place is in one finished leaf, or in one cell that's still waiting for its children.
    invariant is_partly_built(tree, start, end, cells, done)
    invariant is_in_levels(cells, level_bounds) and level_bounds[level_bounds.size - 1] == done
    invariant done == cells.size or level_bounds.size <= tree.cells.size
    invariant if level_bounds.size == 1 {
      cells.size == 1
    } else {
      every at in done..cells.size {
        level_bounds[level_bounds.size - 2] <= cells[at].parent < done
      }
    }

    level_end = cells.size
    level_bounds.push(level_end)
    prove is_in_levels(cells, level_bounds)
    add_level(tree, start, end, done, proof_only(level_bounds.size - 1), edit cells)
    done = level_end
  }

  proof is_finished(tree, start, end, cells)
  Branch { start, end, cells, level_bounds }
}

// Adds the children of the cells from `first` on, which are at that `depth`.
fn add_level(
  tree: Octree,
  start: Size,
  end: Size,
  first: Size,
  depth: ProofOnly<Int>,
  edit cells: List<Cell>,
) {
  proved require is_partly_built(tree, start, end, cells, first)
  proved require every at in first..cells.size { is_past(cells[at], depth) }
  claim is_partly_built(tree, start, end, cells, old cells.size)
  claim every at, cell in old cells { cells[at].parent == cell.parent }
  claim cells.size == old cells.size or depth < tree.cells.size
  claim every at in old cells.size..cells.size {
    first <= cells[at].parent < old cells.size and is_past(cells[at], depth + 1)
  }

  level_end = cells.size
  for parent in first..level_end {
    invariant every at in parent..level_end { is_past(cells[at], depth) }

    spec before = cells
    (cell, first_child) = (cells[parent], cells.size)
    add_children(tree, start, end, cell, parent, edit cells)
    spec grown = cells
    cells[parent] = Cell { ..cell, first_child, child_end: cells.size }
    proof one_more_is_done(tree, start, end, before, grown, cells, parent)
  }
}

// Adds those of a cell's children that have any of the places `start..end`.
fn add_children(
  tree: Octree,
  start: Size,
  end: Size,
  cell: Cell,
  parent: Size,
  edit cells: List<Cell>,
) {
  proved require is_waiting(tree, start, end, cell)
  claim has_children_added(tree, start, end, cell, parent, old cells, cells)

  for index in cell.first_child..cell.child_end {
    spec reached = if index == cell.first_child { cell.start } else { tree.cells[index - 1].end }

    invariant cell.start <= reached and old cells.size <= cells.size
    invariant every at, each in old cells { identical(cells[at], each) }
    invariant cells.size > old cells.size or index == cell.first_child or reached <= start
    invariant cells.size == old cells.size or index > cell.first_child
    invariant every at in old cells.size..cells.size {
      cells[at].parent == parent
        and is_past(cells[at], cell.first_child + 1)
        and is_waiting(tree, start, end, cells[at])
    }

    invariant every spot in start..end {
      cells_holding(cells[old cells.size..], spot) == Int(cell.start <= spot < reached)
    }

    child = Cell { ..tree.cells[index], parent }
    prove child.start == reached and child.start <= child.end
    if child.start < end and start < child.end {
      proof child_waits(tree, start, end, cell, index, parent)
      cells.push(child)
    }
  }
}

pub fn whole(tree: Octree) -> Branch { of(tree, 0, tree.order.size) }

// Returns the first place, from `place` on, where a leaf starts or the tree ends.
fn next_leaf_start(cells: [Cell], place: Size) -> Size {
  proved require cells.size > 0 and octree.is_shared_out(cells)
  claim is_cut(cells, 0, result)

  var index = 0
  while cells[index].start < place < cells[index].end and not cells[index].is_leaf() {
    decreases cells.size - index

    Cell { first_child, child_end, .. } = cells[index]
    at = cells[first_child..child_end].find_where(child => place < child.end)
      else panic("children share out their parent")
    next = first_child + at
    prove every cut in cells[next].start..cells[next].end + 1 {
      if is_cut(cells, next, cut) { is_cut(cells, 0, cut) }
    } by {
      cuts_its_parent(cells, index, next, cut)
    }

    index = next
  }

  if place <= cells[index].start { cells[index].start } else { cells[index].end }
}
