// The names of a trace's allocation sites. Each is kept once, however many allocs and reallocs give
// it.

// A site's place among the names, in the order that the trace first gives them.
pub type Site = Size

// The site of an alloc or a realloc that names none.
pub const unnamed = "(none)"

pub type Sites { names: Set<Text> = Set() }

pub fn Sites.new() -> Sites { Sites {} }

pub fn Sites.find(self, name: Str) -> Site? { Site(try @names.position(name)) }

pub fn Sites.find_or_add(edit self, name: Str) -> Site {
  if @find(name) is some(site) { return site }
  @names.add(name)
  @names.size - 1
}

pub fn Sites.name(self, site: Site) -> Str { @names.key_at(site) }

test "each name has one site of its own" (names: List<Text>) {
  var sites = Sites.new()
  added = (names + names).map(name => sites.find_or_add(name))
  expect added.map(site => copy sites.name(site)) == names + names
  expect sites.names.size == Set.of(names).size
}
