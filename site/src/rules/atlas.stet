// The tables on offer, and the links between each two of them.
import ./dataset { Shared }
import ./links { Link, links_between }
import ./trail { Step }

pub type Atlas { pub readonly tables: List<Shared>, links: Map<(Text, Text), List<Link>> }

// A table that another overlaps, with the most promising link to it.
pub data Neighbor { target: Shared, link: Link }

// The page only ever proposes exact matching.
pub fn Neighbor.step_from(self, stop: Int) -> Step {
  claim not result.leniency.ignores_zeros and not result.leniency.ignores_case

  Step { from: stop, from_column: @link.from_column, to: @target.id, to_column: @link.to_column }
}

pub fn Atlas.new(take tables: List<Shared>) -> Atlas {
  var found = Map<(Text, Text), List<Link>>()
  for at, a in tables {
    for b in tables[at + 1..] {
      forward = links_between(a.value, b.value)
      found[(b.id, a.id)] = forward.map(link => Link {
        ..link,
        from_column: link.to_column,
        to_column: link.from_column,
      })

      found[(a.id, b.id)] = forward
    }
  }

  Atlas { tables, links: found }
}

pub fn Atlas.find(self, id: Str) -> Shared? { @tables.first_where(found => found.id == id) }

pub fn Atlas.between(self, from: Str, to: Str) -> List<Link> {
  @links.get((Text(from), Text(to))) else []
}

pub fn Atlas.neighbors(self, id: Str) -> List<Neighbor> {
  @tables.filter_map(target => Neighbor { target, link: try @between(id, target.id).first() })
}

pub fn Atlas.likely_neighbors(self, id: Str) -> List<Neighbor> {
  @neighbors(id).filter(neighbor => neighbor.link.is_likely)
}
