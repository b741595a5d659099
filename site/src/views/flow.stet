// The trail as a river of rows, which narrows where they're lost and swells where they're repeated.
import ../rules/join { Tally }
import ../rules/ribbons { Edge, ribbons_for }
import ../rules/trail { Trail }
import ./crumbs { show_on_map }

const tallest = 120.0
const fall = 36.0

pub view Flow(stages: [Trail]) {
  whole = stages.last() else return
  most_rows = stages.map(stage => stage.rows.size).max() else 0
  row_height = tallest / F64(max(most_rows, 1))

  <ol class="river">
    for stop, visited in whole.tables key visited.id {
      rows = stages[stop].rows.size
      <li>
        <button
          class="plain"
          aria-label="Show {visited.name} on the map"
          on.click={show_on_map(visited.id)}
        >
          <span>{visited.name}</span>
          <strong>{rows.with_noun("row", "rows")}</strong>
        </button>
        <div class="reach" style.height="{tallest + fall}px">
          <div class="gauge" style.height="{F64(rows) * row_height}px"></div>
          if whole.hops.get(stop) is some(next) {
            <Reach tally={next.tally} row_height={row_height}/>
          }
        </div>
      </li>
    }
  </ol>
}

view Reach(tally: Tally, row_height: F64) {
  from = Edge { x: 0.0, top: 0.0, height: F64(tally.before) * row_height }
  to = Edge { x: 100.0, top: 0.0, height: F64(tally.after) * row_height }
  drop = fall + max(to.height - from.height, 0.0) * 0.7

  <svg viewBox="0 0 100 {tallest + fall}" preserveAspectRatio="none" aria-hidden="true">
    for ribbon in ribbons_for(tally, from, to, drop) {
      <path class="ribbon-{ribbon.fate.name}" d={ribbon.path()}/>
    }
  </svg>
  <p>
    if tally.lost > 0 { <span class="lost">"{tally.lost.with_commas()} lost"</span> }
    if tally.extra_copies > 0 {
      <span class="repeated">"+{tally.extra_copies.with_noun("copy", "copies")}"</span>
    }
  </p>
}
