// Places the nodes of a network of measured offsets, by weighted least squares.
//
// A node can be taken out, and its legs replaced by one between each two of its neighbors, without
// changing where the others belong. So two legs of a traverse become one. When only the fixed node
// is left, the others are put back in the reverse order. This is Gaussian elimination, but it never
// subtracts one weight from another, so it stays accurate when short legs meet very long ones.
import vectors { Vec2 }
import ./correction { Vector }

// This node stays at zero.
pub const fixed = 0

// A measurement of where `to` is, less where `from` is.
pub data Leg { from: Int, to: Int, offset: Vector, weight: F64 }

// The legs from a node to one neighbor: the sum of their weights, and of their weighted offsets.
data Pull { weight: F64 = 0.0, moment: Vector = Vec2.zero() }

// A node's pulls, by neighbor.
type Star = Map<Int, Pull>

// Returns the positions that give the least sum of each leg's weight times its squared residual.
// Every node needs a route to the fixed one.
pub fn settle(node_count: Size, legs: [Leg]) -> List<Vector> {
  var stars = List.filled(node_count, Map<Int, Pull>())
  for leg in legs {
    if leg.from == leg.to { continue }  // Its residual is the same wherever the node is.
    add_pull(edit stars[leg.from], leg.to, leg.weight, leg.offset * leg.weight)
    add_pull(edit stars[leg.to], leg.from, leg.weight, leg.offset * -leg.weight)
  }

  order = take_out_all(edit stars)
  var positions = List<Vector>.filled(node_count, Vec2.zero())
  for node in reverse order {
    var sum: Vector = Vec2.zero()
    for neighbor, pull in stars[node] { sum += positions[neighbor] * pull.weight - pull.moment }
    positions[node] = sum / total_weight(stars[node])
  }

  positions
}

// Returns the order in which the nodes were taken out. Each keeps the star that it had then. Taking
// the one with the fewest neighbors first adds few legs, which is what keeps a large grid quick.
fn take_out_all(edit stars: [Star]) -> List<Int> {
  var order = List<Int>(), is_out = List.filled(stars.size, false)
  var waiting = Heap.of(List.filled_by(stars.size, node => (stars[node].size, node)), is_sooner)
  while waiting.pop(is_sooner) is some((neighbor_count, node)) {
    // A node is queued again whenever its star changes.
    if node == fixed or is_out[node] or neighbor_count != stars[node].size { continue }

    take_out(edit stars, node)
    is_out[node] = true
    order.push(node)
    for neighbor, _ in stars[node] { waiting.push((stars[neighbor].size, neighbor), is_sooner) }
  }

  order
}

fn is_sooner(a: (Int, Int), b: (Int, Int)) -> Bool { a < b }

fn take_out(edit stars: [Star], node: Int) {
  total = total_weight(stars[node])
  pulls = stars[node].entry_list()
  for near in pulls {
    edit star = stars[near.key]
    star.swap_remove(node)
    for far in pulls {
      if far.key == near.key { continue }
      (a, b) = (near.value, far.value)
      moment = (b.moment * a.weight - a.moment * b.weight) / total
      add_pull(edit star, far.key, a.weight * b.weight / total, moment)
    }
  }
}

fn add_pull(edit star: Star, neighbor: Int, weight: F64, moment: Vector) {
  edit pull = star.get_or_insert(neighbor, Pull {})
  pull.weight += weight
  pull.moment += moment
}

fn total_weight(star: Star) -> F64 { star.values().sum(pull => pull.weight) }
