// The recovered monuments, and their modern coordinates. Names that have the same coordinates are
// one monument's.
import vectors { vec2 }
import ./correction { Vector }
import ./names { CaseClash, Spellings }

// Beyond this, a float couldn't hold the thousandths that the report prints.
pub type Coordinate = F64 where -1e12 <= it <= 1e12

pub type Monuments {
  pub readonly positions: Map<Text, Vector> = Map(),
  pub readonly spellings: Spellings = Spellings.new(),
  first_names_by_position: Map<(u64, u64), Text> = Map(),
  // This has only the names that aren't a monument's first, so it's usually empty.
  first_names: Map<Text, Text> = Map(),
}
  claim every _, at in @positions { is_in_range(at) }

  // The other fields are indexes of the first.
  claim every name: Text { @spellings.has(name) == @positions.has(name) }
  claim every name, _ in @first_names { @positions.has(name) }
  claim every name, at in @positions {
    @first_names_by_position.get(position_key(at)) == (@first_names.get(name) else name)
  }

  claim every key, name in @first_names_by_position {
    @positions.get(name) is some(at) and position_key(at) == key
  }

pub type Conflict = same_name | same_but_for_case(CaseClash)

pub fn Monuments.new() -> Monuments { Monuments {} }

pub fn Monuments.add(edit self, name: Str, northing: Coordinate, easting: Coordinate) {
  claim succeeds == every other, _ in old @positions { other.lower_ascii() != name.lower_ascii() }

  claim if succeeds {
    @positions.get(name) is some(at) and at.x == northing and at.y == easting
  }

  claim if succeeds { @positions.size == old @positions.size + 1 }
  claim every other: Text {
    if fails or other != name {
      identical(@positions.get(other), (old @positions).get(other))
    }
  }

  if @has(name) { fail Conflict.same_name }
  @spellings.add(name) catch clash { fail Conflict.same_but_for_case(clash) }

  position = vec2(northing, easting)
  first = @first_names_by_position.get_or_insert(position_key(position), name)
  if first != name { @first_names[name] = first }
  @positions[name] = position
}

// Returns the name that a monument was first listed under, or a lost corner's own. This is for
// telling corners apart, and not for showing.
pub fn Monuments.first_name(self, corner: Str) -> Str {
  claim @positions.has(result) == @positions.has(corner)
  claim @positions.has(corner) or result == corner

  @first_names.get(corner) else corner
}

pub fn Monuments.is_same_corner(self, a: Str, b: Str) -> Bool {
  claim result == (a == b or @is_one_place(a, b))

  proof if @positions.has(a) and @positions.has(b) {
    keys_match_positions(@positions[a], @positions[b])
  }

  @first_name(a) == @first_name(b)
}

// Whether a and b are the same two corners as c and d, in either order.
pub fn Monuments.is_same_pair(self, a: Str, b: Str, c: Str, d: Str) -> Bool {
  (@is_same_corner(a, c) and @is_same_corner(b, d))
    or (@is_same_corner(a, d) and @is_same_corner(b, c))
}

// Both are monuments, with equal coordinates. As floats are compared, 0 and -0 are the same.
pub spec fn Monuments.is_one_place(self, a: Str, b: Str) -> Bool {
  @positions.get(a) is some(at_a)
    and @positions.get(b) is some(at_b)
    and at_a.x == at_b.x
    and at_a.y == at_b.y
}

// Adding zero turns -0 into 0, so that equal coordinates have equal bits.
fn position_key(at: Vector) -> (u64, u64) { ((at.x + 0.0).bits(), (at.y + 0.0).bits()) }

proof fn keys_match_positions(a: Vector, b: Vector) {
  require is_in_range(a), is_in_range(b)
  claim (position_key(a) == position_key(b)) == (a.x == b.x and a.y == b.y)
}

spec fn is_in_range(at: Vector) -> Bool { -1e12 <= at.x <= 1e12 and -1e12 <= at.y <= 1e12 }

pub fn Monuments.has(self, name: Str) -> Bool { @positions.has(name) }

test "a name is listed once, in one case, whatever its position" {
  var monuments = Monuments.new()
  monuments.add("A", 0.0, 5.0)
  monuments.add("B", 5.0, 0.0)
  (northing, easting) = each((1.0, 1.0), (0.0, 5.0), (5.0, 0.0))
  expect monuments.add("A", northing, easting) fails :same_name
  expect monuments.add("a", northing, easting) fails :same_but_for_case(CaseClash {
    first: "A",
    second: "a",
  })

  expect monuments.positions.keys() == ["A", "B"]
}

test "names at one position are one monument's" {
  var monuments = Monuments.new()
  monuments.add("C", 0.0, 5.0)
  monuments.add("B", 5.0, 0.0)
  monuments.add("A", each(0.0, -0.0), 5.0)
  monuments.add("D", 0.0, 5.0)
  expect monuments.positions.keys() == ["C", "B", "A", "D"]
  expect ["A", "B", "C", "D", "Lost"].map(name => monuments.first_name(name)).join(" ")
    == "C B C C Lost"
}

test "monuments are different, however close" {
  var monuments = Monuments.new()
  monuments.add("A", 5000.0, 2000.0)
  monuments.add("B", 5000.0, each(2000.01, 2000.000000001))
  expect monuments.positions.keys() == ["A", "B"] and not monuments.is_same_corner("A", "B")
}
