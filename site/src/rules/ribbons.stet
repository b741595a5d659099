// The shapes of the ribbons that rows flow along.
import ./join { Tally }

// An upright edge of a ribbon.
pub data Edge { x: F64, top: F64, height: F64 }

pub type Fate = kept | repeated | lost

pub data Ribbon { key fate: Fate, from: Edge, to: Edge }

// An SVG path that leaves one edge level, and arrives level at the other.
pub fn Ribbon.path(self) -> Text {
  middle = (@from.x + @to.x) / 2.0
  (from_bottom, to_bottom) = (@from.top + @from.height, @to.top + @to.height)
  "M{@from.x} {@from.top} C{middle} {@from.top} {middle} {@to.top} {@to.x} {@to.top} "
    + "V{to_bottom} C{middle} {to_bottom} {middle} {from_bottom} {@from.x} {from_bottom}Z"
}

// Shares out `from` among a hop's rows, and `to` among those that come out of it. The lost rows
// fall by `drop`, and stop short.
pub fn ribbons_for(tally: Tally, from: Edge, to: Edge, drop: F64) -> List<Ribbon> {
  once = tally.before - tally.lost - tally.repeated
  lost = part(from, once + tally.repeated, tally.lost, tally.before)
  all = [
    Ribbon {
      fate: :lost,
      from: lost,
      to: Edge { ..lost, x: from.x + (to.x - from.x) * 0.6, top: lost.top + drop },
    },
    Ribbon {
      fate: :kept,
      from: part(from, 0, once, tally.before),
      to: part(to, 0, once, tally.after),
    },
    Ribbon {
      fate: :repeated,
      from: part(from, once, tally.repeated, tally.before),
      to: part(to, once, tally.after - once, tally.after),
    },
  ]
  all.filter(ribbon => ribbon.from.height > 0.0)
}

fn part(edge: Edge, skipped: Int, rows: Int, total: Int) -> Edge {
  row_height = edge.height / F64(max(total, 1))
  Edge { x: edge.x, top: edge.top + F64(skipped) * row_height, height: F64(rows) * row_height }
}
