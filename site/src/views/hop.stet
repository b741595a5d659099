// One hop in full: how it matches, what it does to the rows, and which codes are to blame.
import icons { Icon }
import ../library
import ../rules/dataset { Shared }
import ../rules/further
import ../rules/join { Tally }
import ../rules/leniency { Difference }
import ../rules/numbers { show_number }
import ../rules/report { Report, Rescue, report_on }
import ../rules/trail { Step, Trail }
import ./culprits { Culprits }
import ./pairing { Pairing, name_of }

pub view HopDetails(before: Trail, step: Step, target: Shared, on.revise: Step) {
  live found = report_on(before, step, target)
  live candidates = further.candidates(before, step, library.all)
  live mend = further.mend_for(before, step, target, @candidates)

  // This takes the focus from an offer that's accepted.
  <div class="hop" tabindex="-1">
    <Settings step={step} on.revise={on.revise(value)}>
      <Pairing
        before={before}
        step={step}
        target={target}
        candidates={@candidates}
        on.revise={on.revise(value)}
      />
    </Settings>
    <Ledger tally={@found.tally}/>
    <Culprits found={@found} target_name={target.name}/>
    if @found.rescue is some(rescue) {
      <RescueOffer
        rescue={rescue}
        on.accept={on.revise(Step { ..step, leniency: rescue.leniency })}
      />
    }
    if @found.tally.repeats_rows() { <Warning found={@found} target_name={target.name}/> }
    if @mend is some(mend) {
      <MendOffer
        name={name_of(mend.pair, before, target)}
        tally={mend.tally}
        on.accept={on.revise(step.with_pair(mend.pair))}
      />
    }
  </div>
}

view Settings(step: Step, children: view(), on.revise: Step) {
  fn tick(difference: Difference, is_ticked: Bool) {
    on.revise(Step { ..step, leniency: step.leniency.with_box(difference, is_ticked) })
  }

  <div class="settings">
    children()
    for difference in Difference.all {
      <label>
        <input
          type="checkbox"
          checked={step.leniency.ignores(difference)}
          on.change={tick(difference, checked)}
        />
        "Ignore {difference.words}"
      </label>
    }
    <label>
      <input
        type="checkbox"
        checked={step.keeps_unmatched}
        on.change={on.revise(Step { ..step, keeps_unmatched: checked })}
      />
      "Keep unmatched rows"
    </label>
  </div>
}

view Ledger(tally: Tally) {
  <dl class="ledger">
    <div><dt>"Rows before"</dt><dd>{tally.before.with_commas()}</dd></div>
    <div class.lost={tally.lost > 0}><dt>"Lost"</dt><dd>"−{tally.lost.with_commas()}"</dd></div>
    <div class.repeated={tally.repeated > 0}>
      <dt>
        "Extra copies" if tally.repeated > 0 { " of {tally.repeated.with_noun("row", "rows")}" }
      </dt>
      <dd>"+{tally.extra_copies.with_commas()}"</dd>
    </div>
    <div><dt>"Rows after"</dt><dd>{tally.after.with_commas()}</dd></div>
  </dl>
}

view RescueOffer(rescue: Rescue, on.accept) {
  <div class="notice rescue">
    <Icon name={icons.lightbulb}/>
    <p>
      "{rescue.rows.with_noun("more row", "more rows")} would match if {rescue.added.words()} were ignored."
    </p>
    <button class="small" on.click={on.accept()}>"Match them"</button>
  </div>
}

view MendOffer(name: Str, tally: Tally, on.accept) {
  <div class="notice mend">
    <Icon name={icons.lightbulb}/>
    <p>
      "Also matching by " <code>{name}</code>
      " would make {tally.after.with_noun("row", "rows")}, with {tally.unmatched.with_commas()} unmatched."
    </p>
    <button class="small" on.click={on.accept()}>"Add this pair"</button>
  </div>
}

view Warning(found: Report, target_name: Str) {
  <div class="notice double-count">
    <Icon name={icons.triangle_alert}/>
    <div>
      <p>
        "This hop repeats {repeated_rows(found.tally, target_name)}. "
        <strong>"Adding up their numbers would double count."</strong>
      </p>
      for at, wrong in found.inflated key at {
        <p class="example">
          <code>{wrong.column}</code>
          " would add up to {show_number(wrong.total.added_up, wrong.places)}"
          " in place of {show_number(wrong.total.counted_once, wrong.places)}."
        </p>
      }
    </div>
  </div>
}

fn repeated_rows(tally: Tally, target_name: Str) -> Text {
  var sides = List<Text>()
  if tally.repeated > 0 {
    sides.push("{tally.repeated.with_noun("row", "rows")} of your trail")
  }

  if tally.reused > 0 {
    sides.push("{tally.reused.with_noun("row", "rows")} of {target_name}")
  }

  sides.join(" and ")
}
