// Lemmas for the proof that each total gains just its own rates.
part of delivery

// Delivering some leaves and then some more is the same as delivering them all.
pub proof fn deliveries_add_up(
  order: [Size],
  first: [Leaf],
  second: [Leaf],
  low: Int,
  before: [Rate],
  between: [Rate],
  after: [Rate],
) {
  require is_delivered(order, first, low, before, between)
  require is_delivered(order, second, low, between, after)
  claim is_delivered(order, first + second, low, before, after)
}
