// Lemmas for the proof that each total gains just its own rates.
part of delivery

proof fn rises_between(order: [Size], leaf: Leaf, a: Int, b: Int) {
  require leaf.rises(order), leaf.start <= a < b < leaf.end()
  decreases b - a
  claim order[a] < order[b]

  if a + 1 < b { rises_between(order, leaf, a, b - 1) }
}

// Delivering some leaves and then some more is the same as delivering them all.
pub proof fn deliveries_add_up(
  order: [Size],
  first: [Leaf],
  second: [Leaf],
  low: Int,
  before: [Rate],
  between: [Rate],
  after: [Rate],
) {
  require is_delivered(order, first, low, before, between)
  require is_delivered(order, second, low, between, after)
  claim is_delivered(order, first + second, low, before, after)

  prove every place, index in order {
    if low <= index < low + after.size {
      identical(after[index - low], with_rates(before[index - low], first + second, place))
    }
  } by {
    rates_add_up(before[index - low], first, second, place)
  }
}

proof fn rates_add_up(total: Rate, first: [Leaf], second: [Leaf], place: Int) {
  decreases second.size
  claim identical(
    with_rates(total, first + second, place),
    with_rates(with_rates(total, first, place), second, place),
  )

  if second.size > 0 {
    rates_add_up(total, first, second[..second.size - 1], place)
    prove identical(
      (first + second)[..first.size + second.size - 1],
      first + second[..second.size - 1],
    )
  }
}
