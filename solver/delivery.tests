import vectors { vec3 }

fn rate_of(number: F64) -> Rate {
  Rate { velocity: vec3(number, 0.0, 0.0), stretching: vec3(0.0, 0.0, -number) }
}

// Deals the particles out to three leaves in turn, and gives each a rate that names it.
fn deal(count: Size) -> (List<Size>, List<Leaf>) {
  var order = List<Size>(), leaves = List<Leaf>()
  for hand in 0..3 {
    indexes = List<Size>.filled_by(count, index => index).filter(index => index % 3 == hand)
    rates = indexes.map(index => rate_of(F64(index + 1)))
    leaves.push(Leaf { index: hand, start: order.size, particles: [], rates })
    order.extend(indexes)
  }

  (order, leaves)
}

test "only the leaves' own particles gain a rate, on both sides of each stretch's end" {
  count = each(1, 1023, 1024, 1025, 4096, 4099)
  (order, leaves) = deal(count)
  var totals = List.filled(count, rate_of(0.5))
  deliver(order, [leaves[2], leaves[0]], edit totals)
  for index, total in totals {
    expect total == rate_of(if index % 3 == 1 { 0.5 } else { F64(index) + 1.5 })
  }
}
