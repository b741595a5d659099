// The pairs of columns that a hop matches by, and the controls that change them.
import icons { Icon }
import ../library
import ../rules/dataset { Shared }
import ../rules/further { Candidate }
import ../rules/links { Link }
import ../rules/trail { ColumnPair, Step, Trail }

pub view Pairing(
  before: Trail,
  step: Step,
  target: Shared,
  candidates: [Candidate],
  on.revise: Step,
) {
  fn remove(pair: ColumnPair) {
    on.revise(Step { ..step, further: step.further.filter(other => other != pair) })
  }

  // This takes the focus from a control that goes away.
  <div class="pairing" role="group" aria-label="Pairs of columns for {target.name}" tabindex="-1">
    <FirstPair
      source={before.tables[step.from]}
      step={step}
      target={target}
      on.revise={on.revise(value)}
    />
    for pair in step.further key pair.to_column {
      name = name_of(pair, before, target)
      <span class="further">
        "and " <code>{name}</code>
        <button
          class="ghost icon small"
          aria-label="Remove the pair {name}"
          on.click={remove(pair)}
        >
          <Icon name={icons.x}/>
        </button>
      </span>
    }
    if not candidates.is_empty() {
      <Adder
        before={before}
        target={target}
        candidates={candidates}
        on.add={on.revise(step.with_pair(value))}
      />
    }
  </div>
}

pub fn name_of(pair: ColumnPair, before: Trail, target: Shared) -> Text {
  column = before.column(pair.from, pair.from_column)
  "{before.tables[pair.from].name}: {column.name} = {target.columns[pair.to_column].name}"
}

view FirstPair(source: Shared, step: Step, target: Shared, on.revise: Step) {
  live links = library.all.between(source.id, target.id)
  live chosen = @links.find_where(
    link => link.from_column == step.from_column and link.to_column == step.to_column
  ) else -1

  fn by_link(link: Link) -> Step {
    Step { ..step, from_column: link.from_column, to_column: link.to_column }
  }

  <select
    aria-label="Columns to match {target.name} by"
    value={@chosen}
    on.change={on.revise(by_link(@links[value]))}
  >
    for at, link in @links key at {
      is_taken = step.further.any(pair => pair.shares_column(by_link(link).first_pair()))
      <option value="{at}" disabled={is_taken}>
        "{source.columns[link.from_column].name} = {target.columns[link.to_column].name}{doubt(link.is_likely)}"
      </option>
    }
  </select>
}

// The arrow keys change a select at once, so a pair is only added when she presses the button.
view Adder(before: Trail, target: Shared, candidates: [Candidate], on.add: ColumnPair) {
  var picked: ColumnPair? = none
  live chosen = candidates.find_where(candidate => candidate.pair == @picked) else 0

  fn add() {
    pair = candidates[@chosen].pair
    @picked = none
    on.add(pair)
  }

  if @picked is none {
    <button
      class="ghost small"
      aria-label="Add a pair for {target.name}"
      on.click={@picked = candidates[0].pair}
    >
      <Icon name={icons.plus}/>"Add a pair"
    </button>
  } else {
    <form on.submit={add()}>
      <select
        aria-label="Further columns to match {target.name} by"
        autofocus
        value={@chosen}
        on.change={@picked = candidates[value].pair}
      >
        for at, candidate in candidates key at {
          <option value="{at}">
            "{name_of(candidate.pair, before, target)}{doubt(candidate.is_likely)}"
          </option>
        }
      </select>
      <button class="small">"Add these columns"</button>
      <button type="button" class="ghost small" on.click={@picked = none}>"Cancel"</button>
    </form>
  }
}

fn doubt(is_likely: Bool) -> Str {
  if is_likely { "" } else { " (coincidence?)" }
}
