// The fast multipole method: sorts the particles, passes expansions up, across and down, and adds
// the close neighbors.
//
// Each pass of a parallel loop here owns the cells that it returns or edits. It reads only what
// earlier loops finished, and no float is ever added up across passes. That's why threads can't
// change a bit of the result, so don't replace one with a reduction or a shared sum.
part lemmas/passes

import math { pi }
import parallel
import ./audit { Findings, Solved }
import ./branch { Branch }
import ./delivery { Leaf }
import ./expansion { Local, Multipole }
import ./far
import ./flow { Flow }
import ./near
import ./octree { Cell, Octree }
import ./particle { Particle, Rate, Vector }
import ./particle_audit { ParticleAudit }
import ./plan { Interactions }
import ./point_audit { PointAudit }
import ./rows { lanes }
import ./series { Series }
import ./stock
import ./targets { Targets }
import ./units { Units }

// All that one try uses, which trades time against error. `plan.Criterion` explains `opening`,
// `few_pairs` and `is_wary`.
pub data Tuning {
  series: read Series,
  opening: F64,
  leaf_size: Size where it > 0,
  few_pairs: Size,
  is_wary: Bool = false,
  // The audit looks harder at an error that could be near this. It changes no rate.
  tolerance: F64 = 1.0,
  // The fewest particles to take at once. This trades time against memory, and changes no result.
  branch_size: Size where it > 0 = 32_768,
}

// Each branch takes a pass over the whole tree, so this keeps the work linear.
const most_branches = 32

// A cell this much smaller than the core is far from itself and its like, so cutting it gains
// nothing. Stopping there also bounds the tree's depth.
const least_radius_in_cores = 0.001

pub fn Tuning.tree_of(self, flow: Flow, core: F64) -> Octree {
  octree.build(flow, @leaf_size, least_radius_in_cores * core)
}

pub fn Tuning.criterion(self, core: F64, targets: Targets) -> plan.Criterion {
  plan.Criterion { opening: @opening, core, few_pairs: @few_pairs, targets, is_wary: @is_wary }
}

// A flow and its tree, in the units of an evaluation.
data Side { flow: Flow, tree: read Octree }

// What all the branches of one evaluation share.
data Job { targets: Targets, source_side: Side, target_side: Side, tuning: Tuning, units: Units }

// A total to add rates to. It's minus zero, the one float that changes no bit of a sum.
pub const blank_total = Rate.zero() * -1.0

pub fn blank_totals(count: Size) -> List<Rate> { parallel.filled_by(count, _ => blank_total) }

// Makes one try, which adds each target's rate to its total. A rate that's too large for a float
// comes out infinite.
pub fn add_rates(
  given: Flow,
  core: F64,
  tuning: Tuning,
  edit totals: [Rate],
  targets: Targets = :particles,
) -> Findings {
  require totals.size == targets.count(given)
  claim if targets is :points(_) { result.error <= result.roughness }

  if totals.is_empty() or given.size() == 0 { return Findings {} }

  units = given.own_units(core)
  flow = given.in_units(units)
  tree = tuning.tree_of(flow, units.core)
  side = Side { flow, tree }
  job = Job { targets, source_side: side, target_side: side, tuning, units }
  match targets {
    :particles => {
      var audit = ParticleAudit.new(units.core, tuning.series.order, tuning.tolerance, tree)
      _ = job.add_branches(edit totals, solved => audit.add(solved))
      audit.findings(flow)
    }
    :points(points) => {
      tracers = parallel.map(points, position => Particle { position, strength: Vector.zero() })
      traced = Flow { particles: tracers }.in_units(units)
      traced_tree = tuning.tree_of(traced, units.core)
      reading = Job { ..job, target_side: Side { flow: traced, tree: traced_tree } }
      var audit = PointAudit.new(units.core, tuning.series.order, tuning.tolerance, tree)
      _ = reading.add_branches(edit totals, solved => audit.add(solved))
      audit.findings(flow)
    }
  }
}

// Evaluates the targets' tree a branch at a time, and shows each to the `audit`. For proofs, it
// returns all the leaves that were delivered.
fn Job.add_branches(self, edit totals: [Rate], audit: fn(Solved)) -> ProofOnly<List<Leaf>> {
  proved require totals.size == @target_side.tree.order.size

  // Each target is in exactly one of those leaves, and its total gains just its rate from there.
  claim every place in 0..totals.size { delivery.times_held(result, place) == 1 }
  claim delivery.is_delivered(@target_side.tree.order, result, 0, old totals, totals)

  size = max(@tuning.branch_size, totals.size.ceil_div(most_branches))
  criterion = @tuning.criterion(@units.core, @targets)
  var copies = List.filled(@source_side.tree.cells.size, List<Particle>())
  var multipoles = List.filled(@source_side.tree.cells.size, Multipole())
  spec var delivered = List<Leaf>()
  proof octree.order_has_no_repeats(@target_side.tree)
  cuts = branch.cuts_of(@target_side.tree, size)
  for k in 1..cuts.size {
    invariant every place: Size {
      delivery.times_held(delivered, place) == Int(place < cuts[k - 1])
    }

    // The totals have gained the rates of the branches so far, and nothing else.
    invariant delivery.is_delivered(@target_side.tree.order, delivered, 0, old totals, totals)

    part = branch.of(@target_side.tree, cuts[k - 1], cuts[k])
    lists = plan.build(@source_side.tree, part, criterion)
    leaves = @leaves_of(part, lists, edit copies, edit multipoles, audit)
    spec before = totals
    delivery.deliver(@target_side.tree.order, leaves, edit totals)
    proof delivery.deliveries_add_up(
      @target_side.tree.order,
      delivered,
      leaves,
      0,
      old totals,
      before,
      totals,
    )
    spec delivered = delivered + leaves
  }

  proof_only(delivered)
}

// Whether some leaves have one rate for each place of a branch, and are fit to deliver.
spec fn are_leaves_of(tree: Octree, part: Branch, leaves: [Leaf]) -> Bool {
  (every place: Size {
    delivery.times_held(leaves, place) == Int(part.start <= place < part.end)
  }) and every leaf in leaves { leaf.rises(tree.order) }
}

// Returns the branch's leaves, with their finished rates, which the audit has seen.
fn Job.leaves_of(
  self,
  part: Branch,
  lists: [Interactions],
  edit copies: [List<Particle>],
  edit multipoles: [Multipole],
  audit: fn(Solved),
) -> List<Leaf> {
  proved require every cell in part.cells {
    if cell.is_leaf() { octree.rises(@target_side.tree.order, cell.start, cell.end) }
  }

  claim are_leaves_of(@target_side.tree, part, result)

  needs = stock.needs_of(@source_side.tree, lists)
  indexes = leaf_indexes(part.cells)

  // Near and far run side by side, so that each fills the gaps between the other's loops.
  var (locals, leaves) = parallel.both_complete(
    () => {
      stock.keep_multipoles(
        @source_side.flow,
        @source_side.tree,
        @tuning.series,
        needs.far,
        edit multipoles,
      )
      var locals = @pass_across(part, lists, @far_sources(multipoles))
      @pass_down(part, edit locals)
      locals
    },
    () => {
      stock.keep_particles(@source_side.flow, @source_side.tree, needs.near, edit copies)
      @sum_near(part, indexes, lists, copies)
    },
  )

  leaves.parallel_each((_, edit leaf) => {
    center = part.cells[leaf.index].center
    expansion.apply_local(
      @tuning.series,
      locals[leaf.index],
      center,
      leaf.particles,
      edit leaf.rates,
    )
  })

  audit(Solved { part, lists, leaves, sources: @far_sources(multipoles), is_far: needs.far })
  leaves.parallel_each((_, edit leaf) => {
    for edit rate in leaf.rates {
      rate = @units.restore(rate * (1.0 / (4.0 * pi)), @source_side.flow.pace)
    }
  })

  proof leaves_cover_branch(@target_side.tree, part, indexes, leaves)
  leaves
}

fn Job.sum_near(
  self,
  part: Branch,
  indexes: [Size],
  lists: [Interactions],
  copies: [List<Particle>],
) -> List<Leaf> {
  claim have_places_of(part.cells, indexes, result)

  sources = near.Sources {
    cells: @source_side.tree.cells,
    particles: copies,
    core: @units.core,
    targets: @targets,
  }

  parallel.map(indexes, index => {
    cell = part.cells[index]
    particles = stock.particles_of(@target_side.flow, @target_side.tree, cell)
    rates = near.rates(sources, cell, particles, lists[index].near)
    Leaf { index, start: cell.start, particles, rates }
  })
}

fn leaf_indexes(cells: [Cell]) -> List<Size> {
  claim lists_leaves(cells, result, cells.size)

  var found = List<Size>()
  for index, cell in cells {
    if cell.is_leaf() { found.push(index) }
  }

  found
}

fn Job.far_sources(self, multipoles: [Multipole]) -> far.Sources {
  far.Sources { cells: @source_side.tree.cells, multipoles, core: @units.core }
}

// Returns what each cell's far list gives to its local.
fn Job.pass_across(self, part: Branch, lists: [Interactions], sources: far.Sources) -> List<Local> {
  // A row of cells takes as long as its longest list, so lists of like length go together. But only
  // neighbors are sorted, since they read the same multipoles.
  var queue = List<Size>
    .filled_by(lists.size, index => index)
    .filter(index => not lists[index].far.is_empty())
  for first in 0..queue.size by neighborhood {
    queue[first..min(first + neighborhood, queue.size)].sort_by(index => -lists[index].far.size)
  }

  groups = parallel.map(queue.chunks(lanes).list(), group => {
    var targets = List<far.Target>()
    for index in group {
      targets.push(far.Target { center: part.cells[index].center, far: lists[index].far })
    }

    far.gather(@tuning.series, sources, targets)
  })

  var locals = List.filled(lists.size, Local())
  for row, group in take groups {
    for k, local in take group { locals[queue[row * lanes + k]] = local }
  }

  locals
}

const neighborhood = 64

// Adds each cell's local to its children's, from the root to the deepest level.
fn Job.pass_down(self, part: Branch, edit locals: [Local]) {
  for level in 0..part.depth() - 1 {
    (first, end) = (part.level_bounds[level], part.level_bounds[level + 1])
    @pass_down_level(part, first, locals[first..end], edit locals[end..])
  }
}

// `parents` are the locals of the level that starts at cell `first`, and `below` all the later
// ones.
fn Job.pass_down_level(self, part: Branch, first: Size, parents: [Local], edit below: [Local]) {
  end = first + parents.size
  bounds = part.cells[first..end].map(cell => cell.first_child - end)
    + [part.cells[end - 1].child_end - end]
  parallel.parts(edit below, bounds, (at, edit locals) => {
    cell = part.cells[first + at]
    if cell.is_leaf() { return }
    children = part.cells[cell.first_child..cell.child_end]
    expansion.pass_down(@tuning.series, cell, parents[at], children, edit locals)
  })
}
