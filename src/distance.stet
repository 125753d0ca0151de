// Record distances, in chains and links.

// A line needs some length to have a bearing. The top of the range, which is over twenty times
// around the earth, is the most that the search for routes takes.
pub type Links = Int where 1 <= it <= 0xffff_ffff

pub const links_per_chain = 100

// Returns none if either part is negative, or the total is out of range.
pub fn in_links(chains: Int, links: Int) -> Links? {
  claim if result is some(total) { total == chains * 100 + links }
  claim (result is not none)
    == (chains >= 0 and links >= 0 and 1 <= chains * 100 + links <= 4_294_967_295)
  claim never panics

  if chains < 0 or links < 0 { return none }
  whole_chains = try chains.checked_mul(links_per_chain)
  Links.of(try whole_chains.checked_add(links))
}

test "a chain is a hundred links" {
  expect in_links(12, 34) == 1234
  expect in_links(80, 0) == 8000
  expect in_links(0, 150) == 150
}

test "a distance that no line could have is refused" {
  expect in_links(0, 0) is none
  expect in_links(2, -1) is none
  expect in_links(-1, 150) is none
  expect in_links(42_949_672, 96) is none
  expect in_links(Int.max_value(), 0) is none
}
