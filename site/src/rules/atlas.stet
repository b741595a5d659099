// The tables on offer, and the links between each two of them.
import ./dataset { Shared }
import ./links { Link, are_links, is_fair, links_between, turned_around }
import ./trail { Step }

pub type Atlas { pub readonly tables: List<Shared>, links: Map<(Text, Text), List<Link>> }
  claim have_own_ids(@tables)
  claim every id: Text { not @links.has((id, id)) }
  claim every a in @tables {
    every b in @tables { a.id == b.id or are_listed(@links, a, b) }
  }

spec fn have_own_ids(tables: [Shared]) -> Bool {
  every later in 0..tables.size {
    every earlier in 0..later { tables[earlier].id != tables[later].id }
  }
}

spec fn are_listed(links: Map<(Text, Text), List<Link>>, a: Shared, b: Shared) -> Bool {
  links.get((a.id, b.id)) is some(listed) and are_links(listed, a.value, b.value)
}

// A table that another overlaps, with the most promising link to it.
pub data Neighbor { target: Shared, link: Link }

// A card or a route only ever proposes exact matching, by one pair of columns.
pub fn Neighbor.step_from(self, stop: Int) -> Step {
  claim not result.leniency.ignores_zeros and not result.leniency.ignores_case
  claim not result.leniency.ignores_punctuation
  claim result.from == stop and result.to == @target.id and result.further.is_empty()
  claim result.from_column == @link.from_column and result.to_column == @link.to_column

  Step { from: stop, from_column: @link.from_column, to: @target.id, to_column: @link.to_column }
}

pub fn Atlas.new(tables: [Shared]) -> Atlas {
  claim if have_own_ids(tables) { identical(result.tables, tables) }

  var made = Atlas { tables: [], links: Map() }
  for next in tables { made.add(next) }
  made
}

// Links are looked up by id, so a second table with the same id would be given the first's.
fn Atlas.add(edit self, added: Shared) {
  claim if every known in old @tables { known.id != added.id } {
    identical(@tables, old @tables + [added])
  }

  if @tables.any(known => known.id == added.id) { return }
  var found = replace(edit @links, Map())
  for at, known in @tables {
    invariant every a in @tables {
      every b in @tables { a.id == b.id or are_listed(found, a, b) }
    }

    invariant every done in @tables[..at] {
      are_listed(found, done, added) and are_listed(found, added, done)
    }

    forward = links_between(known.value, added.value)
    found[(added.id, known.id)] = turned_around(forward, known.value, added.value)
    found[(known.id, added.id)] = forward
  }

  @links = found
  @tables.push(added)
}

pub fn Atlas.find(self, id: Str) -> Shared? {
  claim (result is none) == every listed in @tables { listed.id != id }
  claim every listed in @tables {
    if listed.id == id { identical(result, some(listed)) }
  }

  @tables.first_where(found => found.id == id)
}

pub fn Atlas.between(self, from: Str, to: Str) -> List<Link> {
  claim if @find(from) is some(a) and @find(to) is some(b) and from != to {
    are_links(result, a.value, b.value)
  }

  @links.get((Text(from), Text(to))) else []
}

pub fn Atlas.neighbors(self, id: Str) -> List<Neighbor> {
  claim every next in result { @is_neighbor(id, next) }
  claim every target in @tables {
    @listed(id, target.id).is_empty() or any next in result { next.target.id == target.id }
  }

  @tables.filter_map(target => Neighbor { target, link: try @between(id, target.id).first() })
}

// These are the map's cards, and the hops that a route may take.
pub fn Atlas.likely_neighbors(self, id: Str) -> List<Neighbor> {
  claim every next in result { @is_neighbor(id, next) and next.link.is_likely }
  claim every target in @tables {
    if any link in @listed(id, target.id) { link.is_likely } and @find(id) is not none {
      any next in result { next.target.id == target.id }
    }
  }

  // No card proposes columns that overlap by chance.
  claim if @find(id) is some(from) {
    every next in result { is_fair(next.link, from.value, next.target.value) }
  }

  all = @neighbors(id)
  proof neighbors_are_fair(self, id, all)
  all.filter(neighbor => neighbor.link.is_likely)
}

pub spec fn Atlas.listed(self, from: Text, to: Text) -> [Link] { @links.get((from, to)) else [] }

spec fn Atlas.is_neighbor(self, id: Str, next: Neighbor) -> Bool {
  (any target in @tables { identical(target, next.target) })
    and @listed(id, next.target.id).first() == next.link
}

proof fn neighbors_are_fair(atlas: Atlas, id: Str, all: [Neighbor]) {
  require every next in all { atlas.is_neighbor(id, next) }
  claim every from in atlas.tables {
    every next in all {
      if from.id == id { is_fair(next.link, from.value, next.target.value) }
    }
  }
}
