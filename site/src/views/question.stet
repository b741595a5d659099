// The question in the page's title, asked of any two tables.
import icons { Icon }
import ../journey
import ../library
import ../rules/appearances { survivors }
import ../rules/plan { Plan }
import ../rules/trail { Trail }
import ../rules/verdict { Judged, verdict_on }
import ./crumbs { go_to }
import ./modal { Modal }

pub view Question() {
  var chosen_from = "school_results"
  var chosen_to = "bus_service"
  var is_asking = false

  // A table that was chosen may have been removed since.
  live from = library.all.find(@chosen_from) else library.all.tables[0]
  live to = library.all.find(@chosen_to) else library.all.tables[library.all.tables.size - 1]

  <form class="question" on.submit={@is_asking = true}>
    <span>"Can"</span>
    <TableField label="First table" id={@from.id} on.pick={@chosen_from = value}/>
    <span>"join"</span>
    <TableField label="Second table" id={@to.id} on.pick={@chosen_to = value}/>
    <button>"Find a way" <Icon name={icons.arrow_right}/></button>
  </form>
  if @is_asking {
    <Modal title="Can {@from.name} join {@to.name}?" on.close={@is_asking = false}>
      <Answer from={@from.id} to={@to.id} on.follow={@is_asking = false}/>
    </Modal>
  }
}

view TableField(label: Str, id: Text, on.pick: Text) {
  <select aria-label={label} value={id} on.change={on.pick(value)}>
    for listed in library.all.tables key listed.id {
      <option value={listed.id}>{listed.name}</option>
    }
  </select>
}

view Answer(from: Str, to: Str, on.follow) {
  live found = verdict_on(library.all, from, to)

  <p class="answer">{@found.headline}</p>
  for at, judged in @found.routes key at {
    if judged.route.steps.is_empty() { continue }
    <Route
      number={at + 1}
      judged={judged}
      on.follow={
        follow_and_show(judged.route)
        on.follow()
      }
    />
  }
}

view Route(number: Int, judged: Judged, on.follow) {
  <article class="route">
    <div>
      <h3>{names_along(judged.route).join(" → ")}</h3>
      if judged.walked is some(whole) {
        <Cost whole={whole}/>
      } else {
        <p class="repeated">
          "This would repeat rows until there were over {trail.max_rows.with_commas()}, so sums would double count."
        </p>
      }
      if judged.prospect is :only_if(leniency) {
        <p>"It would keep rows if every hop ignored {leniency.words()}."</p>
      }
    </div>
    <button
      class.primary={number == 1}
      aria-label="Follow route {number}"
      disabled={judged.walked is none}
      on.click={on.follow()}
    >
      "Follow"
    </button>
  </article>
}

view Cost(whole: Trail) {
  <p>
    "With exact matching, it keeps {survivors(whole).with_commas()} of {whole.tables[0].row_count.with_noun("row", "rows")}"
    " and makes {whole.rows.size.with_commas()}."
    if whole.hops.any(hop => hop.tally.repeats_rows()) {
      <span class="repeated">" Sums would double count."</span>
    }
  </p>
}

// The focus can only move to the trail once the dialog has gone.
action follow_and_show(route: Plan) {
  restart if running

  journey.follow(route)
  await next_draw()
  go_to("trail")
}

fn names_along(route: Plan) -> List<Text> {
  ([route.start] + route.steps.map(step => step.to)).filter_map(id => library.all.find(id)?.name)
}
