// Takes rates from the tree's order back to the caller's.
part lemmas/delivery

import parallel
import ./octree
import ./particle { Particle, Rate }

// A leaf's particles, from the place `start` on, and their rates. `index` is its cell in the
// branch.
pub data Leaf { index: Size, start: Size, particles: List<Particle>, rates: List<Rate> }

pub spec fn Leaf.end(self) -> Int { @start + @rates.size }

pub spec fn Leaf.rises(self, order: [Size]) -> Bool {
  @end() <= order.size and every place in @start + 1..@end() { order[place - 1] < order[place] }
}

// How many of the leaves have a rate for one place.
pub spec fn times_held(leaves: [Leaf], place: Int) -> Int {
  leaves.count(leaf => leaf.start <= place < leaf.end())
}

// A total, after each of those rates has been added to it.
pub spec fn with_rates(total: Rate, leaves: [Leaf], place: Int) -> Rate {
  leaf = leaves.last() else return total
  before = with_rates(total, leaves[..leaves.size - 1], place)
  if leaf.start <= place < leaf.end() { before + leaf.rates[place - leaf.start] } else { before }
}

// Whether each of the totals, which start at the particle `low`, has gained just its own rates.
pub spec fn is_delivered(
  order: [Size],
  leaves: [Leaf],
  low: Int,
  before: [Rate],
  after: [Rate],
) -> Bool {
  after.size == before.size and every place, index in order {
    if low <= index < low + after.size {
      identical(after[index - low], with_rates(before[index - low], leaves, place))
    }
  }
}

// Adds the leaves' rates to their particles' totals. Each thread takes a stretch of the totals.
internal fn deliver(order: [Size], leaves: [Leaf], edit totals: [Rate]) {
  proved require octree.has_no_repeats(order) and every leaf in leaves { leaf.rises(order) }
  claim is_delivered(order, leaves, 0, old totals, totals)

  size = max(totals.size.ceil_div(4), 1024)
  parallel.each_index(totals.size.ceil_div(size), k => {
    deliver_stretch(order, leaves, k * size, edit totals.chunk_up_to(k, size))
  })
}

fn deliver_stretch(order: [Size], leaves: [Leaf], low: Size, edit stretch: [Rate]) {
  proved require octree.has_no_repeats(order) and every leaf in leaves { leaf.rises(order) }
  claim is_delivered(order, leaves, low, old stretch, stretch)

  for leaf in leaves { deliver_leaf(order, leaf, low, edit stretch) }
}

// A leaf's indexes rise, so those in a stretch are easy to find.
fn deliver_leaf(order: [Size], leaf: Leaf, low: Size, edit stretch: [Rate]) {
  proved require octree.has_no_repeats(order) and leaf.rises(order)
  claim is_delivered(order, [leaf], low, old stretch, stretch)

  end = leaf.start + leaf.rates.size
  prove every b in leaf.start..end {
    every a in leaf.start..b { order[a] < order[b] }
  }

  var place = leaf.start + order[leaf.start..end].partition_point(index => index < low)
  while place < end and order[place] < low + stretch.size {
    invariant every other, index in order {
      if low <= index < low + stretch.size {
        total = (old stretch)[index - low]
        identical(
          stretch[index - low],
          if leaf.start <= other < place { total + leaf.rates[other - leaf.start] } else { total },
        )
      }
    }

    stretch[order[place] - low] += leaf.rates[place - leaf.start]
    place += 1
  }
}
