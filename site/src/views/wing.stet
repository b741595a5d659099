// One side of the map: a stack of cards, and the ribbons that lead to them from the center.
import icons { Icon }
import ../journey
import ../rules/atlas { Neighbor }
import ../rules/join { Tally }
import ../rules/ribbons { Edge, Ribbon, ribbons_for }
import ../rules/trail { Step }
import ./crumbs { reveal_map }

// A neighbor that's already on the trail can't be hopped to again, so it has no tally.
data Offer { neighbor: Neighbor, step: Step, tally: Tally? }

// These are in the units of the drawing, which is stretched to fit the cards.
const card_height = 130.0
const widest_ribbon = 84.0
const center_height = 130.0

pub view Wing(neighbors: [Neighbor], is_left: Bool, on.preview: Text) {
  live offers = neighbors.map(neighbor => offer_for(neighbor))

  if @offers.is_empty() { return }
  <div class="wing" class.left={is_left}>
    <div class="ribbons">
      <svg
        viewBox="0 0 100 {card_height * F64(@offers.size)}"
        preserveAspectRatio="none"
        aria-hidden="true"
      >
        for at, offer in @offers key at {
          <g class.walked={offer.tally is none}>
            for ribbon in ribbons_to(offer.tally, at, @offers.size) {
              <path class="ribbon-{ribbon.fate.name}" d={ribbon.path()}/>
            }
          </g>
        }
      </svg>
    </div>
    <ul>
      for offer in @offers key offer.step.to {
        <li>
          if offer.tally is some(tally) {
            <Choice offer={offer} tally={tally} on.preview={on.preview(offer.step.to)}/>
          } else {
            <WayBack neighbor={offer.neighbor}/>
          }
        </li>
      }
    </ul>
  </div>
}

view Choice(offer: Offer, tally: Tally, on.preview) {
  target = offer.neighbor.target

  <article class="choice">
    <h3>{target.name}</h3>
    <strong class="outcome">
      "{tally.before.with_commas()} → {tally.after.with_noun("row", "rows")}"
    </strong>
    <p class="via">
      "{journey.center.columns[offer.step.from_column].name} = {target.columns[offer.step.to_column].name}"
    </p>
    <p class="costs">
      <span class.lost={tally.lost > 0}>"{tally.lost.with_commas()} lost"</span>
      " · "
      <span class.repeated={tally.repeats_rows()}>
        if tally.repeated == 0 and tally.reused > 0 {
          "{tally.reused.with_commas()} of its own repeated"
        } else {
          "{tally.repeated.with_commas()} repeated"
        }
      </span>
    </p>
    if tally.repeats_rows() {
      <p class="caution repeated"><Icon name={icons.triangle_alert}/>"Sums would double count"</p>
    }
    <footer>
      <button class="link" aria-label="Preview {target.name}" on.click={on.preview()}>
        "Preview"
      </button>
      <button
        class="small primary"
        aria-label="Hop to {target.name}"
        on.click={
          journey.hop(offer.step)
          reveal_map()
        }
      >
        "Hop"
      </button>
    </footer>
  </article>
}

view WayBack(neighbor: Neighbor) {
  <button
    class="plain way-back"
    aria-label="Go back to {neighbor.target.name}"
    on.click={journey.center_on(neighbor.target.id)}
  >
    <strong>{neighbor.target.name}</strong>
    <small>"On your trail. Center it to branch off."</small>
  </button>
}

fn offer_for(neighbor: Neighbor) -> Offer {
  step = neighbor.step_from(journey.center_stop)
  is_new = journey.base.stop_of(step.to) is none
  Offer {
    neighbor,
    step,
    tally: if is_new { journey.base.forecast(step, neighbor.target) } else { none },
  }
}

fn ribbons_to(tally: Tally?, at: Int, count: Int) -> List<Ribbon> {
  spacing = min(center_height / F64(count), 42.0)
  thickness = spacing * 0.7
  start = card_height * F64(count) / 2.0 + spacing * (F64(at) - F64(count - 1) / 2.0)
  end = card_height * (F64(at) + 0.5)
  from = edge_around(0.0, start, thickness)
  counts = tally else return [Ribbon { fate: :kept, from, to: edge_around(100.0, end, thickness) }]
  grown = min(thickness * F64(counts.after) / F64(max(counts.before, 1)), widest_ribbon)
  ribbons_for(counts, from, edge_around(100.0, end, grown), (end - start) * 0.6 + 26.0)
}

fn edge_around(x: F64, middle: F64, height: F64) -> Edge {
  Edge { x, top: middle - height / 2.0, height }
}
