import ./flow { Flow }
import ../trials/shapes { Shape }

fn tree_of(shape: Shape, count: Size, leaf_size: Size, seed: Int) -> Octree {
  octree.build(Flow { particles: shape.particles(count, seed) }, leaf_size, 0.0)
}

fn plan_of(tree: Octree, criterion: Criterion) -> List<Interactions> {
  build(tree, branch.whole(tree), criterion)
}

// Counts how often each particle reaches each leaf, by any route.
fn expect_each_source_once(tree: Octree, part: Branch, plan: [Interactions]) {
  for leaf, cell in part.cells {
    if not cell.is_leaf() {
      expect plan[leaf].near.is_empty()
      continue
    }

    var sources = plan[leaf].near + plan[leaf].far, ancestor = leaf
    while ancestor != 0 {
      ancestor = part.cells[ancestor].parent
      sources.extend(plan[ancestor].far)
    }

    var times = List.filled(tree.order.size, 0)
    for source in sources {
      for index in tree.order[tree.cells[source].start..tree.cells[source].end] {
        times[index] += 1
      }
    }

    expect times.all(count => count == 1)
  }
}

// Does that for the whole tree and for branches of several sizes, and counts each target too.
fn expect_each_pair_once(tree: Octree, criterion: Criterion) {
  for size in [1, 37, tree.order.size] {
    cuts = branch.cuts_of(tree, size)
    var targets = List<Size>()
    for k in 1..cuts.size {
      part = branch.of(tree, cuts[k - 1], cuts[k])
      expect_each_source_once(tree, part, build(tree, part, criterion))
      for leaf in part.cells.filter(Cell.is_leaf) {
        targets.extend(tree.order[leaf.start..leaf.end])
      }
    }

    expect targets.sorted() == List.filled_by(tree.order.size, index => index)
  }
}

test "every pair is counted once" (shape: Shape, extra: u8, leaf: u8, core: u8, few_pairs: u8) {
  tree = tree_of(shape, 1 + Int(extra), 1 + leaf % 8, core)
  criterion = Criterion { opening: 0.4, core: F64(core) / 100.0, few_pairs }
  expect_each_pair_once(tree, criterion)
}

test "every pair is counted once in a deep tree" {
  tree = tree_of(each(Shape.all), 1000, 4, 1)
  expect_each_pair_once(tree, Criterion { opening: 0.4, core: 1e-9, few_pairs: 2 })
}

test "each list is in the order of its sources' places" {
  tree = tree_of(each(Shape.all), 500, 4, 2)
  for lists in plan_of(tree, Criterion { opening: 0.4, core: 0.01, few_pairs: 4 }) {
    expect lists.far.map(source => tree.cells[source].start).is_sorted()
    expect lists.near.map(source => tree.cells[source].start).is_sorted()
  }
}

test "a crowd inside one core takes a single expansion" {
  plan = plan_of(tree_of(:cloud, 500, 4, 3), Criterion { opening: 0.4, core: 10.0, few_pairs: 0 })
  expect plan[0].far == [0]
  expect plan.sum(lists => lists.far.size + lists.near.size) == 1
}

// Returns the expansions and the direct pairs that the plan takes, for each particle.
fn work_each(shape: Shape, count: Size) -> F64 {
  tree = tree_of(shape, count, 4, 4)
  var work = 0
  for target, lists in plan_of(tree, Criterion { opening: 0.55, core: 1e-4, few_pairs: 0 }) {
    work += lists.far.size
    work += tree.cells[target].count() * lists.near.sum(source => tree.cells[source].count())
  }

  F64(work) / F64(count)
}

test "eight times the particles take far less than eight times the work each" {
  set_time_limit(120s)
  shape = each(Shape.all)
  expect work_each(shape, 32_000) < 2.0 * work_each(shape, 4000)
}

// Does that for a wary plan, whose targets have a tree of their own.
fn wary_work_each(flow: Shape, layout: Shape, count: Size) -> F64 {
  (tree, part) = (tree_of(flow, count, 4, 4), branch.whole(tree_of(layout, count, 4, 5)))
  points = layout.points(count, 5)
  criterion = Criterion {
    opening: 0.8,
    core: 1e-4,
    few_pairs: 0,
    targets: :points(points),
    is_wary: true,
  }

  var work = 0
  for target, lists in build(tree, part, criterion) {
    work += lists.far.size
    work += part.cells[target].count() * lists.near.sum(source => tree.cells[source].count())
  }

  F64(work) / F64(count)
}

// At any count, a few more leaves may happen to lie beside a dense clump, and sum all of it.
test "in a wary plan, eight times the particles and points take little more work each" {
  set_time_limit(120s)
  (flow, layout) = (each(Shape.all), each(Shape.cloud, :clusters, :cascade))
  expect wary_work_each(flow, layout, 16_000) < 2.0 * wary_work_each(flow, layout, 2000) + 16.0
}
