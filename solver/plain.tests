// The whole method with no threads, vectors or caches. It defines the bits that the fast code has
// to give, down to the order of each sum, and shares no arithmetic with it.
import math { pi }
import vectors { vec3 }
import ./particle { Particle, Rate, Vector }

pub data Settings {
  order: Int,
  opening: F64,
  leaf_size: Size,
  few_pairs: Size,
  is_wary: Bool = false,
}

// The velocities and the stretchings come multiplied by 2 to these `powers`.
pub fn rates(
  particles: [Particle],
  core: F64,
  settings: Settings,
  powers: [Int; 2] = [0, 0],
) -> List<Rate> {
  evaluate(particles, none, core, settings, powers)
}

// Returns the rate of a tracer at each point.
pub fn rates_at(
  particles: [Particle],
  points: [Vector],
  core: F64,
  settings: Settings,
) -> List<Rate> {
  evaluate(particles, points, core, settings, [0, 0])
}

// Returns the power of two that's the unit of strength.
fn strength_unit(particles: [Particle]) -> Int {
  (_, largest) = (particles.map(each => each.strength.max_abs_component()).max() else 0.0).frexp()
  max(largest - 200, 0) + min(largest + 200, 0)
}

// Returns the `powers` that keep a step's rates and times in a float's range.
pub fn step_powers(particles: [Particle], core: F64, time: F64) -> [Int; 2] {
  (length, strength) = (core.frexp().1, strength_unit(particles))
  [step_power(strength - 2 * length, time), step_power(2 * strength - 3 * length, time)]
}

fn step_power(unit: Int, time: F64) -> Int {
  (power, (_, duration)) = (max(-unit - 200, 0) + min(200 - unit, 0), time.frexp())
  if time == 0.0 { power } else { max(duration - 1000, min(power, duration + 1000)) }
}

fn evaluate(
  particles: [Particle],
  points: [Vector]?,
  core: F64,
  settings: Settings,
  powers: [Int; 2],
) -> List<Rate> {
  tracers = (points else []).map(position => Particle { position, strength: Vector.zero() })
  var out = List.filled(particles.size + tracers.size, Rate.zero())
  first = if points is none { 0 } else { particles.size }
  if particles.is_empty() or first == out.size { return copy out[first..] }

  // The units of length and of strength are these powers of two.
  (scaled_core, length) = core.frexp()
  strength = strength_unit(particles)
  var run = Run {
    particles: (particles + tracers).map(each => Particle {
      position: each.position.map(x => x.ldexp(-length)),
      strength: each.strength.map(x => x.ldexp(-strength)),
    }),
    core: scaled_core,
    settings,
    terms: terms_of(settings.order),
  }

  root = run.add_node(List.filled_by(particles.size, index => index), 0)

  // Points have a tree of their own, whose places come after the particles'.
  top = if points is none {
    root
  } else {
    run.add_node(List.filled_by(tracers.size, at => first + at), first)
  }

  run.descend(top, [root], top, run.empty(), edit out)
  out[first..].map(rate => {
    Rate { velocity, stretching } = rate * (1.0 / (4.0 * pi))
    Rate {
      velocity: velocity.map(x => x.ldexp(strength - 2 * length + powers[0])),
      stretching: stretching.map(x => x.ldexp(2 * strength - 3 * length + powers[1])),
    }
  })
}

// Whether two lists have the same bits, which `==` doesn't say of a zero's sign.
pub fn is_same(a: [Rate], b: [Rate]) -> Bool { bits_of(a) == bits_of(b) }

fn bits_of(all: [Rate]) -> List<u64> {
  var bits = List<u64>()
  for rate in all {
    for part in [rate.velocity, rate.stretching] {
      bits.extend([part.x.bits(), part.y.bits(), part.z.bits()])
    }
  }

  bits
}

// `products` numbers this term's products with terms 0, 1, 2 and so on, within the series.
data Term { powers: [Int; 3], products: List<Int> }

fn terms_of(order: Int) -> List<Term> {
  var all = List<[Int; 3]>()
  for degree in 0..=order {
    for i in reverse 0..=degree {
      for j in reverse 0..=degree - i { all.push([i, j, degree - i - j]) }
    }
  }

  all.map(a => {
    others = all.filter(b => a.sum() + b.sum() <= order)
    Term { powers: a, products: others.map(b => number([a[0] + b[0], a[1] + b[1], a[2] + b[2]])) }
  })
}

fn number(powers: [Int; 3]) -> Int {
  (degree, rest) = (powers.sum(), powers[1] + powers[2])
  degree * (degree + 1) * (degree + 2) / 6 + rest * (rest + 1) / 2 + powers[2]
}

// Returns the number of the term with a lower power along one axis, or 0 if there's none.
fn lowered(take powers: [Int; 3], axis: Size, amount: Int) -> Int {
  powers[axis] -= amount
  if powers[axis] < 0 { 0 } else { number(powers) }
}

data Node {
  // The indexes of its particles, in the tree's order. The first is at the place `start`.
  members: List<Int>,
  start: Int,
  center: Vector,
  spread: F64,
  parent_spread: F64 = F64.infinity(),
  children: List<Int>,
  multipole: List<Vector>,
}

data Lists { far: List<Int> = [], near: List<Int> = [], deferred: List<Int> = [] }

data Run {
  particles: List<Particle>,
  core: F64,
  settings: Settings,
  terms: List<Term>,
  nodes: List<Node> = [],
}

fn Run.empty(self) -> List<Vector> { List.filled(@terms.size, Vector.zero()) }

// Adds the tree of some particles, with its multipoles, and returns the index of its root.
fn Run.add_node(edit self, indexes: [Int], start: Int) -> Int {
  members = indexes.map(index => @particles[index])
  var low = members[0].position, high = low
  for each in members {
    (low, high) = (low.min(each.position), high.max(each.position))
  }

  center = (low + high) / 2.0
  radius = (members.map(each => (each.position - center).length_squared()).max() else 0.0).sqrt()
  spread = spread_of(members, center, radius)
  var node = Node { members: [], start, center, spread, children: [], multipole: @empty() }

  if indexes.size <= @settings.leaf_size or radius <= 0.001 * @core {
    node.members.extend(indexes)
    for each in members {
      for term, value in @values_at(center - each.position) {
        node.multipole[term] += each.strength * value
      }
    }
  } else {
    for octant in 0..8 {
      inside = indexes.filter(index => octant_of(@particles[index].position, low, high) == octant)
      if inside.is_empty() { continue }

      child = @add_node(inside, start + node.members.size)
      node.children.push(child)
      @nodes[child].parent_spread = spread
      node.members.extend(@nodes[child].members)
      values = @values_at(-(@nodes[child].center - center))
      for at, term in @terms {
        for other, product in term.products {
          node.multipole[product] += @nodes[child].multipole[at] * values[other]
        }
      }
    }
  }

  @nodes.push(node)
  @nodes.size - 1
}

fn spread_of(members: [Particle], center: Vector, radius: F64) -> F64 {
  if radius == 0.0 { return 0.0 }

  var by_count = 0.0, by_weight = 0.0, total_weight = 0.0
  for each in members {
    share = (each.position - center).length_squared() / (radius * radius)
    power = (share * share) * (share * share)
    by_count += power
    by_weight += power * each.strength.max_abs_component()
    total_weight += each.strength.max_abs_component()
  }

  mean = (by_count / F64(members.size)).max_ignoring_nan(by_weight / total_weight)
  radius * max(mean.sqrt().sqrt().sqrt(), 0.6)
}

fn octant_of(position: Vector, low: Vector, high: Vector) -> Int {
  var octant = 0
  for axis in 0..3 {
    (from, to) = (low.component(axis), high.component(axis))
    if to - from < 0.7 * (high - low).max_abs_component() { continue }
    middle = (from + to) / 2.0
    if position.component(axis) > (if middle < to { middle } else { from }) { octant += 1 << axis }
  }

  octant
}

fn Run.values_at(self, offset: Vector) -> List<F64> {
  var values: List<F64> = [1.0]
  for term in @terms[1..] {
    axis = term.powers.find_where(power => power > 0) else panic("only term 0 is constant")
    factor = offset.component(axis) * (1.0 / F64(term.powers[axis]))
    values.push(values[lowered(term.powers, axis, 1)] * factor)
  }

  values
}

// Works out a node's local, and then the rates of all the particles under it.
fn Run.descend(self, index: Int, sources: [Int], parent: Int, above: [Vector], edit out: [Rate]) {
  node = @nodes[index]
  var lists = Lists {}, local = @empty()
  for source in sources { @place(node, source, edit lists) }
  for source in lists.far { @add_far(node, @nodes[source], edit local) }
  for at, value in @shifted(above, node.center - @nodes[parent].center, @terms.size) {
    local[at] += value
  }

  for child in node.children { @descend(child, lists.deferred, index, local, edit out) }
  if not node.children.is_empty() { return }

  neighbors = lists.near.flat_map(source => copy @nodes[source].members)
  for target in node.members {
    Particle { position, strength } = @particles[target]
    psi = @shifted(local, position - node.center, 10)
    out[target] = sum_near(@particles, target, neighbors, @core) + Rate {
      velocity: curl(psi[1], psi[2], psi[3]),
      stretching: vec3(
        strength.dot(curl(psi[4], psi[5], psi[6])),
        strength.dot(curl(psi[5], psi[7], psi[8])),
        strength.dot(curl(psi[6], psi[8], psi[9])),
      ),
    }
  }
}

fn curl(x: Vector, y: Vector, z: Vector) -> Vector { vec3(y.z - z.y, z.x - x.z, x.y - y.x) }

fn Run.place(self, target: Node, index: Int, edit lists: Lists) {
  source = @nodes[index]
  (count, other_count) = (target.members.size, source.members.size)
  is_nested = target.start < source.start + other_count
    and source.start < target.start + count
    and count != other_count
  reach = target.spread / (if @settings.is_wary { 0.6 } else { 1.0 }) + source.spread
  squared = (target.center - source.center).length_squared() + @core * @core / 4.0
  is_leaf = target.children.is_empty()
  is_splinter = @settings.is_wary and is_leaf and source.parent_spread < target.spread
  is_far = reach * reach < @settings.opening * @settings.opening * squared
  if is_leaf and count * other_count <= @settings.few_pairs {
    lists.near.push(index)
  } else if is_far and not is_nested and not is_splinter {
    lists.far.push(index)
  } else if not source.children.is_empty() and (is_leaf or source.spread > 1.3 * target.spread) {
    for child in source.children { @place(target, child, edit lists) }
  } else if is_leaf {
    lists.near.push(index)
  } else {
    lists.deferred.push(index)
  }
}

fn Run.add_far(self, target: Node, source: Node, edit local: [Vector]) {
  offset = target.center - source.center
  weight = 1.0 / (offset.length_squared() + @core * @core)
  var derivatives: List<F64> = [weight.sqrt()]
  for term in @terms[1..] {
    degree = term.powers.sum()
    var total = 0.0
    for axis, power in term.powers {
      first = offset.component(axis) * (F64((1 - 2 * degree) * power) / F64(degree))
      second = F64((1 - degree) * power * (power - 1)) / F64(degree)
      total = derivatives[lowered(term.powers, axis, 1)].mul_add(first, total)
      total = derivatives[lowered(term.powers, axis, 2)].mul_add(second, total)
    }

    derivatives.push(total * weight)
  }

  for at in 1..@terms.size {
    var sum = Vector.zero()
    for other, product in @terms[at].products {
      sum = fused(source.multipole[other], derivatives[product], sum)
    }

    local[at] += sum
  }
}

// Returns the first `count` terms of a local, about a new center.
fn Run.shifted(self, local: [Vector], offset: Vector, count: Size) -> List<Vector> {
  values = @values_at(offset)
  @terms[..count].map(term => {
    var total = Vector.zero()
    for other, product in term.products { total += local[product] * values[other] }
    total
  })
}

// Returns 4π times the rate that the particles give to the one at `own`.
pub fn near_rate(particles: [Particle], own: Size, core: F64) -> Rate {
  sum_near(particles, own, List.filled_by(particles.size, index => index), core)
}

fn sum_near(particles: [Particle], target: Int, neighbors: [Int], core: F64) -> Rate {
  b = particles[target].strength
  var velocity = Vector.zero(), spin = Vector.zero(), strain = Vector.zero()
  for source in neighbors {
    a = particles[source].strength
    r = particles[target].position - particles[source].position
    inverse = 1.0 / r.x.mul_add(r.x, r.y.mul_add(r.y, r.z.mul_add(r.z, core * core))).sqrt()
    weight = if source == target { 0.0 } else { inverse * inverse * inverse }
    turn = vec3(
      a.y.mul_add(r.z, -(a.z * r.y)),
      a.z.mul_add(r.x, -(a.x * r.z)),
      a.x.mul_add(r.y, -(a.y * r.x)),
    )
    along = b.x.mul_add(turn.x, b.y.mul_add(turn.y, b.z * turn.z))
    velocity = fused(turn, weight, velocity)
    spin = fused(a, weight, spin)
    strain = fused(r, along * (weight * (inverse * inverse)), strain)
  }

  Rate { velocity, stretching: b.cross(spin) - strain * 3.0 }
}

fn fused(a: Vector, scale: F64, plus: Vector) -> Vector {
  vec3(a.x.mul_add(scale, plus.x), a.y.mul_add(scale, plus.y), a.z.mul_add(scale, plus.z))
}
