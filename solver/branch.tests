import ./flow { Flow }
import ../trials/shapes { Shape }

test "the whole branch is the tree" (shape: Shape, extra: u8) {
  tree = octree.build(Flow { particles: shape.particles(1 + Int(extra), 1) }, 3, 0.0)
  expect whole(tree).cells == tree.cells and whole(tree).level_bounds == tree.level_bounds
}

test "branches share out the leaves, wherever they're cut" (shape: Shape, extra: u8, step: u8) {
  tree = octree.build(Flow { particles: shape.particles(1 + Int(extra), 1) }, 5, 0.0)
  cuts = cuts_of(tree, 1 + step % 40)
  var starts = List<Size>()
  for k in 1..cuts.size {
    part = of(tree, cuts[k - 1], cuts[k])
    for index, cell in part.cells {
      expect part.cells[cell.first_child..cell.child_end].all(child => child.parent == index)
      if cell.is_leaf() { starts.push(cell.start) }
    }
  }

  expect starts.sorted() == tree.cells.filter(Cell.is_leaf).map(cell => cell.start).sorted()
}
