import vectors { vec2 }
import ./helpers { is_near }

fn north(from: Int, to: Int, offset: F64, weight: F64) -> Leg {
  Leg { from, to, offset: vec2(offset, 0.0), weight }
}

test "two measurements of a node give their weighted mean" {
  positions = settle(2, [north(fixed, 1, 10.0, 3.0), north(1, fixed, -14.0, 1.0)])
  expect is_near(positions[fixed], vec2(0.0, 0.0)) and is_near(positions[1], vec2(11.0, 0.0))
}

test "a heavy loop at the end of a light leg doesn't drag its nodes away" {
  positions = settle(4, [
    north(fixed, 1, 4e9, 1.0 / 4e9),
    north(1, 2, 1.0, 1.0),
    north(2, 3, 1.0, 1.0),
    north(3, 1, -1.7, 1.0),
  ])
  expect is_near(positions[1], vec2(4e9, 0.0)) and is_near(positions[3], vec2(4e9 + 1.8, 0.0))
}

data Drawn { from: u8, to: u8, north: i8, east: i8, weight: u8 }

fn Drawn.leg(self, from: Int, to: Int) -> Leg {
  Leg { from, to, offset: vec2(F64(@north), F64(@east)), weight: F64(@weight) + 1.0 }
}

// That's so at the least sum of squares, and nowhere else.
test "the weighted residuals at every free node add up to zero" (
  tree: List<Drawn>,
  others: List<Drawn>,
) {
  node_count = tree.size + 1
  var legs = List.filled_by(tree.size, at => tree[at].leg(Int(tree[at].from) % (at + 1), at + 1))
  legs += others.map(one => one.leg(Int(one.from) % node_count, Int(one.to) % node_count))

  positions = settle(node_count, legs)
  var sums = List<Vector>.filled(node_count, Vec2.zero())
  for leg in legs {
    residual = positions[leg.to] - positions[leg.from] - leg.offset
    sums[leg.to] += residual * leg.weight
    sums[leg.from] -= residual * leg.weight
  }

  expect positions[fixed] == Vec2.zero()
  expect sums.all(sum => is_near(sum, Vec2.zero()))
}
