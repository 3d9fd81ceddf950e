import ../trials/shapes { Shape, tracers_at }

fn tree_of(particles: [Particle], leaf_size: Size, least_radius: F64) -> Octree {
  build(Flow { particles }, leaf_size, least_radius)
}

fn expect_sound(positions: [Vector], leaf_size: Size) {
  tree = tree_of(tracers_at(positions), leaf_size, 0.0)
  expect tree.order.sorted() == List.filled_by(positions.size, index => index)
  expect tree.cells[0].start == 0 and tree.cells[0].end == positions.size
  expect tree.level_bounds[tree.depth()] == tree.cells.size

  for level in 0..tree.depth() {
    for index in tree.level_bounds[level]..tree.level_bounds[level + 1] {
      cell = tree.cells[index]
      for point in tree.order[cell.start..cell.end] {
        expect (positions[point] - cell.center).length() * 0.599 <= cell.spread
      }

      expect cell.is_leaf() == (cell.count() <= leaf_size or cell.spread == 0.0)
      expect tree.order[cell.start..cell.end].is_sorted() or not cell.is_leaf()
      if cell.is_leaf() { continue }

      expect 2 <= cell.child_end - cell.first_child <= 8
      expect tree.level_bounds[level + 1] <= cell.first_child
      expect cell.child_end <= tree.level_bounds[level + 2]
      var next = cell.start
      for child in tree.cells[cell.first_child..cell.child_end] {
        expect child.parent == index and child.start == next and child.count() > 0
        next = child.end
      }

      expect next == cell.end
    }
  }
}

test "cells enclose their points, and children share them out" (spots: [(i8, i8, i8)], extra: u8) {
  positions = spots.map(((x, y, z)) => vec3(F64(x), F64(y), F64(z)))
  expect_sound(positions + [Vector.zero()], 1 + extra % 4)
}

test "points at one spot share a leaf" {
  expect tree_of(tracers_at(List.filled(100, vec3(1.0, 2.0, 3.0))), 4, 0.0).cells.size == 1
}

test "points one float apart are parted" {
  low = each(1.0, F64(1.0).nextafter(2.0))
  expect_sound([vec3(low, 0.0, 0.0), vec3(low.nextafter(2.0), 0.0, 0.0)], 1)
}

test "a cell that's small enough isn't cut, however full it is" {
  line = List.filled_by(101, step => vec3(F64(step), 0.0, 0.0))
  expect tree_of(tracers_at(line), 1, 50.0).cells.size == 1
  expect tree_of(tracers_at(line), 1, 49.0).cells.size == 3
}

test "a distant stray adds only one level" {
  cube = List.filled_by(512, k => vec3(F64(k % 8), F64(k / 8 % 8), F64(k / 64)))
  expect tree_of(tracers_at(cube), 1, 0.0).depth() == 4
  expect tree_of(tracers_at(cube + [vec3(1e14, 0.0, 0.0)]), 1, 0.0).depth() == 5
}

test "a cell is spread widest when its points or its strength are at its edge" {
  var line = tracers_at(List.filled_by(1001, step => vec3(F64(step - 500), 0.0, 0.0)))
  expect tree_of(line, 2000, 0.0).cells[0].spread.is_near(380.0, 1.0)
  expect tree_of([line[0], line[1000]], 2000, 0.0).cells[0].spread == 500.0
  line[0].strength.z = -1.0
  expect tree_of(line, 2000, 0.0).cells[0].spread == 500.0
}

test "a tree is the same however few points are held" (shape: Shape, extra: u8, held: u8) {
  flow = Flow { particles: shape.particles(1 + 2 * Int(extra), held) }
  (whole, batched) = (build(flow, 5, 1e-6), build(flow, 5, 1e-6, 1 + Int(held)))
  expect batched.cells == whole.cells and batched.order == whole.order
}
