// A scatter plot of any two columns of numbers on the trail.
import ../rules/axis { axis_for }
import ../rules/comparison { Dot, Measure, correlation, measures_of }
import ../rules/numbers { show_number }
import ../rules/trail { Trail }

pub view Compare(walked: Trail) {
  live measures = measures_of(walked)

  if @measures.all(measure => measure.place == @measures[0].place) {
    <p class="empty">"A comparison needs two columns of numbers. Hop to a table that has more."</p>
  } else {
    <Chooser key={@measures.size} walked={walked} measures={@measures}/>
  }
}

// It begins by setting the first table against the last, since that's why the trail was walked.
view Chooser(walked: Trail, measures: [Measure]) {
  var up = first_rate(walked, measures) else 0
  var across = last_table_measure(measures, first_rate(walked, measures) else 0)
  var unit = 0
  live found = comparison.dots(walked, @unit, measures[@across], measures[@up])

  <div class="choices">
    <MeasureField label="Up the side" walked={walked} measures={measures} chosen={edit @up}/>
    <MeasureField
      label="Along the bottom"
      walked={walked}
      measures={measures}
      chosen={edit @across}
    />
    <label>
      "A dot for each row of"
      <select value={edit @unit}>
        for stop, visited in walked.tables key stop {
          <option value="{stop}">{visited.name}</option>
        }
      </select>
    </label>
  </div>
  if @found.is_empty() {
    <p class="empty">"No row has a number in both of those columns."</p>
  } else {
    <Scatter
      found={@found}
      across={title_of(walked, measures[@across])}
      up={title_of(walked, measures[@up])}
    />
    <p class="muted finding">
      "{@found.size.with_commas()} of the {walked.tables[@unit].row_count.with_noun("row", "rows")} could be plotted, and no dot counts a row twice."
      if correlation(@found) is some(r) {
        " The correlation is {show_number(r, 2)}, which doesn't show that one causes the other."
      }
    </p>
  }
}

view MeasureField(label: Str, walked: Trail, measures: [Measure], edit chosen: Int) {
  <label>
    {label}
    <select value={edit @chosen}>
      for at, measure in measures key at {
        <option value="{at}">
          "{title_of(walked, measure)} ({walked.tables[measure.place.stop].name})"
        </option>
      }
    </select>
  </label>
}

view Scatter(found: [Dot], across: Str, up: Str) {
  var visited = 0
  live dots = left_to_right(found)

  // The plot is one stop for Tab, and the arrow keys move within it.
  live current = min(@visited, found.size - 1)

  fn move_by(distance: Int) {
    Window.focus("dot-{(@current + distance).clamp(0, found.size - 1)}")
  }

  (x, y) = (axis_for(found.map(dot => dot.x)), axis_for(found.map(dot => dot.y)))

  <figure>
    <p class="title">"↑ {up}"</p>
    <div
      class="plot"
      role="group"
      aria-label="Dots"
      on.keydown.left.prevent={move_by(-1)}
      on.keydown.right.prevent={move_by(1)}
    >
      for at in 0..=x.steps {
        <div class="tick across" style.left="{x.percent(x.tick(at))}%">
          <span>{show_number(x.tick(at), x.places)}</span>
        </div>
      }
      for at in 0..=y.steps {
        <div class="tick up" style.bottom="{y.percent(y.tick(at))}%">
          <span>{show_number(y.tick(at), y.places)}</span>
        </div>
      }
      for at, dot in @dots key at {
        tip = "{dot.label}: {up} {brief(dot.y)}, {across} {brief(dot.x)}"
        <div
          class="dot"
          id="dot-{at}"
          role="img"
          tabindex={if at == @current { 0 } else { -1 }}
          on.focus={@visited = at}
          aria-label={tip}
          data-tip={tip}
          style.left="{x.percent(dot.x)}%"
          style.bottom="{y.percent(dot.y)}%"
        ></div>
      }
    </div>
    <p class="title across">"{across} →"</p>
    <p class="muted keys">"The left and right arrow keys move between the dots."</p>
  </figure>
}

fn left_to_right(take dots: List<Dot>) -> List<Dot> {
  dots.sort_with((a, b) => a.x < b.x)
  dots
}

fn brief(value: F64) -> Text { show_number(value, 4).without_trailing_zeros() }

fn title_of(walked: Trail, measure: Measure) -> Text {
  "{measure.way.name} {walked.column(measure.place.stop, measure.place.column).name}"
}

fn first_rate(walked: Trail, measures: [Measure]) -> Int? {
  measures.find_where(it => it.place.stop == 0 and walked.column(0, it.place.column).kind == :rate)
}

fn last_table_measure(measures: [Measure], taken: Int) -> Int {
  measures.find_min_by(it => (it.place == measures[taken].place, -it.place.stop)) else 0
}
