// The centered table, with the tables that it can be matched with on either side.
import icons { Icon }
import ../journey
import ../library
import ../rules/atlas { Neighbor }
import ../rules/dataset { Shared }
import ../rules/trail { Trail }
import ./modal { Modal }
import ./preview { Preview }
import ./rows { Rows }
import ./wing { Wing }

pub view MapPanel() {
  var previewed_id: Text? = none
  live overlapping = library.all.neighbors(journey.center.id)
  live neighbors = library.all.likely_neighbors(journey.center.id)
    .sorted_by(next => journey.base.stop_of(next.target.id) is none)
  live left_count = split_at(@neighbors)

  <section class="panel" tabindex="-1">
    <header>
      <hgroup>
        <h2 id="map-title">
          "{journey.center.name} matches {@neighbors.size.with_noun("table", "tables")}"
        </h2>
        <p>
          if @neighbors.is_empty() {
            "None of its columns looks like a code that another table uses."
          } else if journey.is_off_trail {
            "It isn't on your trail, so a hop from here starts a new one."
          } else {
            "Each card shows what a hop would do to your {journey.base.rows.size.with_noun("row", "rows")}."
          }
        </p>
      </hgroup>
      <button class="ghost" disabled={not journey.has_hops} on.click={journey.start_over()}>
        <Icon name={icons.flag}/>"Start from here"
      </button>
    </header>
    <div class="map" key={journey.center.id}>
      <Center source={journey.center} neighbors={@neighbors}/>
      <Wing
        neighbors={@neighbors[..@left_count]}
        is_left={true}
        on.preview={@previewed_id = value}
      />
      <Wing
        neighbors={@neighbors[@left_count..]}
        is_left={false}
        on.preview={@previewed_id = value}
      />
    </div>
    <Coincidences
      neighbors={@overlapping.filter(next => not next.link.is_likely)}
      on.preview={@previewed_id = value}
    />
    if @overlapping.first_where(next => next.target.id == @previewed_id) is some(neighbor) {
      // Its pairs may name any stop, and another tab may take a stop's table away.
      <Preview
        key={(journey.center.id, journey.base.tables.map(visited => visited.id))}
        neighbor={neighbor}
        on.close={@previewed_id = none}
      />
    }
  </section>
}

// The way back is on the left, and the way on is on the right, as far as balance allows.
fn split_at(neighbors: [Neighbor]) -> Int {
  has_way_back = neighbors.any(next => journey.base.stop_of(next.target.id) is not none)
  max(neighbors.size / 2, Int(has_way_back))
}

view Coincidences(neighbors: [Neighbor], on.preview: Text) {
  open = neighbors.filter(next => journey.base.stop_of(next.target.id) is none)

  if open.is_empty() { return }
  <p class="coincidences">
    "It also shares values with these, probably by coincidence:"
    for next in open key next.target.id {
      <button
        class="link"
        aria-label="Preview {next.target.name}"
        on.click={on.preview(next.target.id)}
      >
        {next.target.name}
      </button>
    }
  </p>
}

view Center(source: Shared, neighbors: [Neighbor]) {
  var shows_rows = false

  <article class="center">
    <h3>{source.name}</h3>
    <p>"{source.row_count.with_noun("row", "rows")}. {source.about}"</p>
    <ul>
      for at, column in source.columns key at {
        is_linked = neighbors.any(next => next.link.from_column == at)
        <li class.linked={is_linked}>
          {column.name}
          if is_linked { <Icon name={icons.link_2}/> }
        </li>
      }
    </ul>
    <button class="small" on.click={@shows_rows = true}>"See its rows"</button>
  </article>
  if @shows_rows {
    <Modal title={source.name} on.close={@shows_rows = false}>
      <Rows walked={Trail(source)} label={source.name}/>
    </Modal>
  }
}
