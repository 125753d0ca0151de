// The recovered monuments, and their modern coordinates.
import vectors { vec2 }
import ./correction { Vector }

// Beyond this, a float couldn't hold the thousandths that the report prints.
pub type Coordinate = F64 where -1e12 <= it <= 1e12

pub type Monuments {
  pub readonly positions: Map<Text, Vector> = Map(),
  pub readonly names_by_lower_case: Map<Text, Text> = Map(),
  names_by_position: Map<(u64, u64), Text> = Map(),
}
  claim every _, at in @positions { is_in_range(at) }

  // No two monuments share a position. As floats are compared, 0 and -0 are the same.
  claim every a, at_a in @positions {
    every b, at_b in @positions { a == b or at_a.x != at_b.x or at_a.y != at_b.y }
  }

  // The other maps are indexes of the first.
  claim every name, _ in @positions { @names_by_lower_case.get(name.lower_ascii()) == name }
  claim every key, name in @names_by_lower_case {
    @positions.has(name) and name.lower_ascii() == key
  }

  claim every name, at in @positions { @names_by_position.get(position_key(at)) == name }
  claim every key, name in @names_by_position {
    @positions.get(name) is some(at) and position_key(at) == key
  }

pub type Conflict = same_name | same_position_as(Text) | differs_only_in_case_from(Text)

pub fn Monuments.new() -> Monuments { Monuments {} }

// A monument can't have two names, or one line to it could pass for two independent ones.
pub fn Monuments.add(edit self, name: Str, northing: Coordinate, easting: Coordinate) {
  claim succeeds == every other, at in old @positions {
    other.lower_ascii() != name.lower_ascii() and (at.x != northing or at.y != easting)
  }

  claim if succeeds {
    @positions.get(name) is some(at) and at.x == northing and at.y == easting
  }

  claim if succeeds { @positions.size == old @positions.size + 1 }
  claim every other: Text {
    if fails or other != name {
      identical(@positions.get(other), (old @positions).get(other))
    }
  }

  if @has(name) { fail Conflict.same_name }

  position = vec2(northing, easting)
  key = position_key(position)
  if @names_by_position.get(key) is some(other) {
    proof keys_match_positions(@positions[other], position)
    fail Conflict.same_position_as(other)
  }

  prove every _, at in @positions { at.x != northing or at.y != easting } by {
    prove position_key(at) != key
    keys_match_positions(at, position)
  }

  lower_case = name.lower_ascii()
  if @names_by_lower_case.get(lower_case) is some(other) {
    fail Conflict.differs_only_in_case_from(other)
  }

  @names_by_lower_case[lower_case] = name
  @names_by_position[key] = name
  @positions[name] = position
}

// Adding zero turns -0 into 0, so that equal coordinates have equal bits.
fn position_key(at: Vector) -> (u64, u64) { ((at.x + 0.0).bits(), (at.y + 0.0).bits()) }

proof fn keys_match_positions(a: Vector, b: Vector) {
  require is_in_range(a), is_in_range(b)
  claim (position_key(a) == position_key(b)) == (a.x == b.x and a.y == b.y)
}

spec fn is_in_range(at: Vector) -> Bool { -1e12 <= at.x <= 1e12 and -1e12 <= at.y <= 1e12 }

pub fn Monuments.has(self, name: Str) -> Bool { @positions.has(name) }

test "a monument has one name and one position" {
  var monuments = Monuments.new()
  monuments.add("A", 0.0, 5.0)
  monuments.add("B", 5.0, 0.0)
  expect monuments.add("A", 1.0, 1.0) fails :same_name
  expect monuments.add("a", 1.0, 1.0) fails :differs_only_in_case_from("A")
  expect monuments.add("C", each(0.0, -0.0), 5.0) fails :same_position_as("A")
  expect monuments.positions.keys() == ["A", "B"]
}

test "monuments are different, however close" {
  var monuments = Monuments.new()
  monuments.add("A", 5000.0, 2000.0)
  monuments.add("B", 5000.0, each(2000.01, 2000.000000001))
  expect monuments.positions.keys() == ["A", "B"]
}
