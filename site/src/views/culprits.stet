// Examples of the codes that a hop failed to match, and of those that it repeats.
import ../rules/examples { Miss, Reason }
import ../rules/report { Report }

const first_examples = 4
const further_examples = 20

pub view Culprits(found: Report, target_name: Str) {
  var shown = first_examples
  live is_kept = found.tally.unmatched > found.tally.lost

  <div class="culprits">
    <h4>
      "Codes that failed to match" if @is_kept { ", but were kept" }
    </h4>
    <div class="misses"><Misses misses={found.misses}/></div>
    if found.tally.unused > 0 {
      <details>
        <summary>
          "{found.tally.unused.with_noun("row", "rows")} of {target_name} went unused"
        </summary>
        <Misses misses={found.unused}/>
      </details>
    }
  </div>
  <div class="culprits repeats">
    <h4>"Codes that repeat rows"</h4>
    <ul>
      for at, repeat in found.repeats.first_items(@shown) key at {
        <li>
          <code class="repeated">{repeat.code.shown()}</code>
          <span>
            " {repeat.left} × {repeat.right} = {(repeat.left * repeat.right).with_commas()} rows"
          </span>
        </li>
      }
    </ul>
    <More count={found.repeats.size} shown={edit @shown}/>
  </div>
}

view Misses(misses: [Miss]) {
  var shown = first_examples

  <ul>
    for at, miss in misses.first_items(@shown) key at {
      <li>
        if miss.reason == :no_code {
          <i class="blank">"blank or missing code"</i>
        } else {
          <code class="lost">{miss.code.shown()}</code>
        }
        <span>" {explain(miss.reason)} ({miss.rows.with_noun("row", "rows")})"</span>
      </li>
    }
  </ul>
  <More count={misses.size} shown={edit @shown}/>
}

view More(count: Int, edit shown: Int) {
  if count == 0 { <p class="muted">"None."</p> }
  if count > @shown {
    <button class="link" on.click={@shown += further_examples}>
      "and {(count - @shown).with_commas()} more"
    </button>
  }
}

fn explain(reason: Reason) -> Text {
  match reason {
    :no_code => "never matches"
    :absent => "isn't on the other side"
    :never_together => "has parts that are there but never together on the other side"
    :differs(near, by) => "differs from “{near.shown()}” by {by.words()}"
    :spelling(near) => "may be a spelling of “{near.shown()}”"
  }
}
