// Keeps what the current branch needs of its sources, and passes expansions up.
//
// A leaf's multipole is several times the size of its particles, and quick to make again, so it's
// kept only while branches use it. So are copies of particles in the tree's order. The multipoles
// of other cells are few, and are kept once they're made.
import parallel
import ./expansion { Multipole }
import ./flow { Flow }
import ./octree { Cell, Octree }
import ./particle { Particle }
import ./plan { Interactions }
import ./series { Series }

// Which cells are on some far list of a branch, and which on some near list.
pub data Needs { far: List<Bool>, near: List<Bool> }

pub fn needs_of(tree: Octree, lists: [Interactions]) -> Needs {
  nothing = List.filled(tree.cells.size, false)
  parallel.fold(
    lists.size,
    1 + lists.size / 512,
    Needs { far: nothing, near: nothing },
    (edit needs, at) => {
      mark(edit needs.far, lists[at].far)
      mark(edit needs.near, lists[at].near)
    },
    (edit needs, take more) => {
      merge(edit needs.far, more.far)
      merge(edit needs.near, more.near)
    },
  )
}

fn mark(edit marks: [Bool], indexes: [u32]) {
  for index in indexes { marks[index] = true }
}

fn merge(edit marks: [Bool], more: [Bool]) {
  require more.size == marks.size

  for at, edit each in marks { each |= more[at] }
}

// Returns a cell's particles, in the tree's order.
pub fn particles_of(flow: Flow, tree: Octree, cell: Cell) -> List<Particle> {
  tree.order[cell.start..cell.end].map(index => flow.at(index))
}

// Leaves `copies` with the particles of each cell that's wanted, and with none for the others.
pub fn keep_particles(flow: Flow, tree: Octree, wanted: [Bool], edit copies: [List<Particle>]) {
  copies.parallel_each((index, edit each) => {
    if wanted[index] == each.is_empty() {
      each = if wanted[index] { particles_of(flow, tree, tree.cells[index]) } else { [] }
    }
  })
}

// Makes each wanted multipole that's missing, from the deepest level to the root.
pub fn keep_multipoles(
  flow: Flow,
  tree: Octree,
  series: Series,
  take wanted: List<Bool>,
  edit multipoles: [Multipole],
) {
  // A cell's multipole is made from its children's. A leaf that's needed only for that isn't kept.
  for index, cell in tree.cells {
    if cell.is_leaf() {
      if not wanted[index] { multipoles[index] = [] }
    } else {
      wanted[index] = (wanted[index] or wanted[cell.parent]) and multipoles[index].is_empty()
    }
  }

  for level in reverse 0..tree.depth() {
    missing = List<Size>
      .filled_by(
        tree.level_bounds[level + 1] - tree.level_bounds[level],
        at => tree.level_bounds[level] + at,
      )
      .filter(index => wanted[index] and multipoles[index].is_empty())
    made = parallel.map(missing, index => multipole_of(flow, tree, series, index, multipoles))
    for at, multipole in take made { multipoles[missing[at]] = multipole }
  }
}

// Each of the cell's children has to be a leaf, or else known.
fn multipole_of(
  flow: Flow,
  tree: Octree,
  series: Series,
  index: Size,
  known: [Multipole],
) -> Multipole {
  cell = tree.cells[index]
  if cell.is_leaf() { return leaf_multipole(flow, tree, series, cell) }

  children = tree.cells[cell.first_child..cell.child_end]
  multipoles = List.filled_by(children.size, at => {
    if not known[cell.first_child + at].is_empty() { return known[cell.first_child + at] }
    leaf_multipole(flow, tree, series, children[at])
  })

  expansion.pass_up(series, cell, children, multipoles)
}

fn leaf_multipole(flow: Flow, tree: Octree, series: Series, leaf: Cell) -> Multipole {
  require leaf.is_leaf()

  expansion.multipole_of(series, particles_of(flow, tree, leaf), leaf.center)
}
