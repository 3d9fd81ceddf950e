// Cuts an octree into branches, which can be evaluated one after another in little memory.
import ./octree { Cell, Octree }

// Some consecutive leaves, and all of their ancestors. These cells are numbered afresh, a level at
// a time, and each has only those of its children that are in the branch.
pub data Branch { cells: List<Cell>, level_bounds: List<Size> }

pub fn Branch.depth(self) -> Int { @level_bounds.size - 1 }

// Returns the branch of the leaves that start in the places `start..end`, if there are any.
pub fn of(tree: Octree, start: Size, end: Size) -> Branch? {
  claim terminates

  (low, high) = (next_leaf_start(tree.cells, start), next_leaf_start(tree.cells, end))
  if low >= high { return none }

  var cells: List<Cell> = [tree.cells[0]], level_bounds: List<Size> = [0], parent = 0
  while parent < cells.size {
    // Children come after their parent, so no tree has more levels than cells.
    decreases tree.cells.size + 1 - level_bounds.size
    invariant parent == cells.size or level_bounds.size <= tree.cells.size
    invariant every at in parent..cells.size {
      cells[at].is_leaf() or cells[at].first_child >= level_bounds.size
    }

    level_end = cells.size
    level_bounds.push(level_end)
    while parent < level_end {
      invariant parent <= level_end <= cells.size
      invariant level_end == cells.size or level_bounds.size <= tree.cells.size
      invariant every at in parent..cells.size {
        cells[at].is_leaf() or cells[at].first_child >= level_bounds.size - Int(at < level_end)
      }

      (cell, first_child) = (cells[parent], cells.size)
      for child in tree.cells[cell.first_child..cell.child_end] {
        if child.start < high and low < child.end { cells.push(Cell { ..child, parent }) }
      }

      cells[parent] = Cell { ..cell, first_child, child_end: cells.size }
      parent += 1
    }
  }

  Branch { cells, level_bounds }
}

pub fn whole(tree: Octree) -> Branch {
  of(tree, 0, tree.order.size) else panic("a tree has a leaf")
}

// Returns the first place, from `place` on, where a leaf starts or the tree ends.
fn next_leaf_start(cells: [Cell], place: Size) -> Size {
  proved require octree.is_shared_out(cells)
  claim terminates

  var index = 0
  while cells[index].start < place < cells[index].end and not cells[index].is_leaf() {
    decreases cells.size - index

    Cell { first_child, child_end, .. } = cells[index]
    at = cells[first_child..child_end].find_where(child => place < child.end)
      else panic("children share out their parent")
    index = first_child + at
  }

  if place <= cells[index].start { cells[index].start } else { cells[index].end }
}
