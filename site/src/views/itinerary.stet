// The reader's trail: a picture of the whole, and then each hop in turn.
import ../journey
import ../rules/appearances { survivors }
import ../rules/trail { Trail }
import ./flow { Flow }
import ./hop { HopDetails }

pub view TrailPanel() {
  whole = journey.whole

  <section class="panel" id="trail" tabindex="-1">
    <header>
      <hgroup><h2>"Your trail"</h2><p>{summary(whole)}</p></hgroup>
      if not whole.hops.is_empty() {
        <ul class="legend">
          <li class="key-kept">"Kept once"</li>
          <li class="key-repeated">"Repeated"</li>
          <li class="key-lost">"Lost"</li>
        </ul>
      }
    </header>
    if journey.is_cut_short {
      <p class="lost">"Your trail was cut short, because one of its tables is gone."</p>
    }
    if not whole.hops.is_empty() { <Flow stages={journey.stages}/> }
    for at, taken in whole.hops key taken.step.to {
      target = whole.tables[at + 1]
      <article id="hop-{at + 1}">
        <header>
          <h3>
            <span class="ordinal">"{at + 1}"</span>
            " {whole.tables[taken.step.from].name} → {target.name}"
          </h3>
          <button
            class="ghost small"
            aria-label="Remove the hop to {target.name}"
            on.click={journey.keep_first(at)}
          >
            if at + 1 == whole.hops.size { "Remove" } else { "Remove from here on" }
          </button>
        </header>
        <HopDetails
          before={journey.stages[at]}
          step={taken.step}
          target={target}
          on.revise={journey.revise(at, value)}
        />
      </article>
    }
  </section>
}

fn summary(whole: Trail) -> Text {
  start = whole.tables[0]
  if whole.hops.is_empty() {
    return "It starts at {start.name}. Take a hop on the map to add a table."
  }

  "Of the {start.row_count.with_noun("row", "rows")} in {start.name}, {survivors(whole).with_commas()} reached the end, "
    + "as {whole.rows.size.with_noun("row", "rows")} of the combined table."
}
