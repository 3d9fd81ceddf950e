// Lemmas for the proof that an octree's order holds each particle once.
part of octree

// Reading a list at each of its positions once, in any order, loses and repeats nothing.
proof fn picks_each_once(items: [Size], in_order: [Size], origins: [Size], picked: [Size]) {
  require in_order.size == items.size, every at, each in in_order { each == at }
  require is_permutation(origins, in_order), picked.size == origins.size
  require every at, origin in origins { origin < items.size and picked[at] == items[origin] }
  claim is_permutation(picked, items)

  prove origins.map(at => items.get(at) else 0) == picked
  prove in_order.map(at => items.get(at) else 0) == items
}

// If each batch is a chunk in another order, then together they hold what the chunks do.
proof fn batches_hold_all(chunks: [[Size]], batches: [Batch], index: Size) {
  require chunks.size == batches.size
  require every at, batch in batches { is_permutation(batch.indexes, chunks[at]) }
  decreases chunks.size
  claim batches.sum(batch => batch.indexes.count_of(index))
    == chunks.flat_map(chunk => chunk).count_of(index)

  if chunks.size > 0 {
    last = chunks.size - 1
    batches_hold_all(chunks[..last], batches[..last], index)
  }
}

proof fn all_are_below_eight(batches: [Batch], index: Size) {
  claim times_below(batches, 8, index) == batches.sum(batch => batch.indexes.count_of(index))

  sum_same(batches, batch => batch.below(8).count_of(index), batch => batch.indexes.count_of(index))
}

pub proof fn order_has_no_repeats(tree: Octree) {
  claim has_no_repeats(tree.order)

  order = tree.order
  prove every b in 0..order.size {
    every a in 0..b { order[a] != order[b] }
  } by {
    prove order.count_of(order[a]) == order[..b].count_of(order[a]) + order[b..].count_of(order[a])
  }
}
