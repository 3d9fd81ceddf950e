import ./particle { Flow }
import ../trials/shapes { Shape }

test "the whole branch is the tree" (shape: Shape, extra: u8) {
  tree = octree.build(Flow { particles: shape.particles(1 + Int(extra), 1) }, 3, 0.0)
  expect whole(tree) == Branch { cells: tree.cells, level_bounds: tree.level_bounds }
}

test "branches share out the leaves, wherever they're cut" (shape: Shape, extra: u8, step: u8) {
  tree = octree.build(Flow { particles: shape.particles(1 + Int(extra), 1) }, 5, 0.0)
  size = 1 + step % 40
  var starts = List<Size>()
  for start in 0..tree.order.size by size {
    part = of(tree, start, start + size) else continue
    for index, cell in part.cells {
      expect part.cells[cell.first_child..cell.child_end].all(child => child.parent == index)
      if cell.is_leaf() { starts.push(cell.start) }
    }
  }

  expect starts.sorted() == tree.cells.filter(Cell.is_leaf).map(cell => cell.start).sorted()
}
