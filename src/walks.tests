// A plain model of routes, traverses and loops, from their definitions. It lists every walk, so
// it's only for small surveys.

// A line's two corners.
pub type Ends = (Text, Text)

// `lines` are positions in the survey. No line comes twice, and nor does a corner, unless the walk
// ends where it began.
pub data Walk { corners: List<Text>, lines: List<Int> }

pub fn Walk.start(self) -> Str { @corners[0] }
pub fn Walk.end(self) -> Str { @corners[@corners.size - 1] }

pub fn all_walks(lines: [Ends]) -> List<Walk> {
  corners = Set.of(lines.map(line => line.0) + lines.map(line => line.1)).keys()
  var walks = List<Walk>(), growing = corners.map(corner => Walk { corners: [corner], lines: [] })
  while growing.pop() is some(walk) {
    for at, (from, to) in lines {
      if walk.lines.has(at) or (walk.end() != from and walk.end() != to) { continue }
      next = if walk.end() == from { to } else { from }
      if walk.corners[1..].has(next) { continue }
      longer = Walk { corners: walk.corners + [next], lines: walk.lines + [at] }
      walks.push(longer)
      if next != walk.start() { growing.push(longer) }
    }
  }

  walks
}

pub fn Walk.is_traverse(self, monuments: [Text]) -> Bool {
  monuments.has(@start())
    and monuments.has(@end())
    and @start() != @end()
    and not @corners[1..@corners.size - 1].any(corner => monuments.has(corner))
}

// Names what there is to check the line against.
pub fn role_of(line: Int, walks: [Walk], monuments: [Text]) -> Str {
  through = walks.filter(walk => walk.lines.has(line))
  if not through.any(walk => monuments.has(walk.start())) { return "unconnected" }
  if through.any(walk => walk.is_traverse(monuments)) { return "on_traverse" }
  if through.any(walk => walk.start() == walk.end()) { "in_loop" } else { "unchecked" }
}

// Counts the different pairs of monuments that traverses join.
pub fn pairs_joined(walks: [Walk], monuments: [Text]) -> Int {
  traverses = walks.filter(walk => walk.is_traverse(monuments) and walk.start() < walk.end())
  Set.of(traverses.map(walk => "{walk.start()},{walk.end()}")).size
}
