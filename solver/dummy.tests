// A stand-in for a cell, for tests that need no tree.
import ./octree { Cell }
import ./particle { Vector }

pub fn leaf(
  center: Vector = Vector.zero(),
  spread: F64 = 1.0,
  start: Size = 0,
  end: Size = 1,
) -> Cell {
  Cell { start, end, center, spread, parent: 0, first_child: 0, child_end: 0 }
}
