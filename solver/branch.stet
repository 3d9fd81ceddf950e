// Cuts an octree into branches, which can be evaluated one after another in little memory.
import ./octree { Cell, Octree }

// Some consecutive leaves, and all of their ancestors. These cells are numbered afresh, a level at
// a time, and each has only those of its children that are in the branch.
pub data Branch { cells: List<Cell>, level_bounds: List<Size> }

pub fn Branch.depth(self) -> Int { @level_bounds.size - 1 }

// Returns the branch of the leaves that start in the places `start..end`, if there are any.
pub fn of(tree: Octree, start: Size, end: Size) -> Branch? {
  (low, high) = (next_leaf_start(tree.cells, start), next_leaf_start(tree.cells, end))
  if low >= high { return none }

  var cells: List<Cell> = [tree.cells[0]], level_bounds: List<Size> = [0], parent = 0
  while parent < cells.size {
    level_bounds.push(cells.size)
    for _ in parent..cells.size {
      (cell, first_child) = (cells[parent], cells.size)
      for child in tree.cells[cell.first_child..cell.child_end] {
        if child.start < high and low < child.end { cells.push(Cell { ..child, parent }) }
      }

      cells[parent] = Cell { ..cell, first_child, child_end: cells.size }
      parent += 1
    }
  }

  Branch { cells, level_bounds }
}

pub fn whole(tree: Octree) -> Branch {
  of(tree, 0, tree.order.size) else panic("a tree has a leaf")
}

// Returns the first place, from `place` on, where a leaf starts or the tree ends.
fn next_leaf_start(cells: [Cell], place: Size) -> Size {
  var cell = cells[0]
  while cell.start < place < cell.end and not cell.is_leaf() {
    cell = cells[cell.first_child..cell.child_end].first_where(child => place < child.end)
      else panic("children share out their parent")
  }

  if place <= cell.start { cell.start } else { cell.end }
}
