// The recovered monuments, and their modern coordinates.
import vectors { vec2 }
import ./correction { Vector }

// Beyond this, a float couldn't hold the thousandths that the report prints.
pub type Coordinate = F64 where -1e12 <= it <= 1e12

pub type Monuments {
  pub readonly positions: Map<Text, Vector> = Map(),
  names_by_position: Map<(u64, u64), Text> = Map(),
}

pub type Conflict = same_name | same_position_as(Text)

pub fn Monuments.new() -> Monuments { Monuments {} }

// A monument can't have two names, or one line to it could pass for two independent ones.
pub fn Monuments.add(edit self, name: Str, northing: Coordinate, easting: Coordinate) {
  if @has(name) { fail Conflict.same_name }

  // Adding zero turns -0 into 0, so that equal coordinates have equal bits.
  key = ((northing + 0.0).bits(), (easting + 0.0).bits())
  if @names_by_position.get(key) is some(other) { fail Conflict.same_position_as(other) }
  @names_by_position[key] = name
  @positions[name] = vec2(northing, easting)
}

pub fn Monuments.has(self, name: Str) -> Bool { @positions.has(name) }

test "a monument has one name and one position" {
  var monuments = Monuments.new()
  monuments.add("A", 0.0, 5.0)
  monuments.add("B", 5.0, 0.0)
  expect monuments.add("A", 1.0, 1.0) fails :same_name
  expect monuments.add("C", each(0.0, -0.0), 5.0) fails :same_position_as("A")
  expect monuments.positions.keys() == ["A", "B"]
}
