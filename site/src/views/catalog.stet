// The list of tables, with a search of their names, columns and cells.
import icons { Icon }
import text_search
import unicode
import ../library
import ../rules/codes
import ../rules/dataset { Column, Shared }
import ../rules/leniency { loosest, zeros_and_case }
import ../saving

pub view Catalog(center_id: Str, on.pick: Text) {
  var search = ""
  live own = library.own_tables.filter(listed => is_found(listed, @search))
  live from_portal = library.portal_tables.filter(listed => is_found(listed, @search))

  <nav class="catalog" aria-label="Tables">
    <input
      type="search"
      aria-label="Find a table"
      placeholder="Find a table, column or code"
      value={edit @search}
    />
    for saved in library.unreadable { <Salvage saved={saved}/> }
    if not library.own_tables.is_empty() {
      <h2>"Your tables"</h2>
      <Shelf tables={@own} center_id={center_id} is_own={true} on.pick={on.pick(value)}/>
      <label>
        <input
          type="checkbox"
          role="switch"
          checked={library.shows_portal}
          on.change={library.show_portal(checked)}
        />
        "Include the portal"
      </label>
    }
    if library.shows_portal {
      <h2>"Alder Bay Open Data" <small>"A made-up town's portal"</small></h2>
      <Shelf tables={@from_portal} center_id={center_id} on.pick={on.pick(value)}/>
    }
  </nav>
}

view Shelf(tables: [Shared], center_id: Str, is_own: Bool = false, on.pick: Text) {
  if tables.is_empty() { <p class="muted">"No table here has that."</p> }
  <ul>
    for listed in tables key listed.id {
      link_count = library.all.likely_neighbors(listed.id).size
      <li>
        <button
          class="plain"
          aria-label="Center {listed.name}"
          aria-pressed={listed.id == center_id}
          on.click={on.pick(listed.id)}
        >
          <strong>{listed.name}</strong>
          <small>
            "{listed.row_count.with_noun("row", "rows")} · {link_count.with_noun("link", "links")}"
          </small>
        </button>
        if is_own and not saving.is_saved(listed.id) {
          <span class="badge warning">"Not saved"</span>
        }
        if is_own {
          <button
            class="ghost icon small"
            aria-label="Remove {listed.name}"
            on.click={library.remove(listed.id)}
          >
            <Icon name={icons.x}/>
          </button>
        }
      </li>
    }
  </ul>
}

view Salvage(saved: library.Unreadable) {
  <p class="lost">"{saved.name} can no longer be read. {saved.problem.message()}"</p>
  <p class="row">
    <button
      class="small"
      aria-label="Download the text of {saved.name}"
      on.click={Files.download(
        Files.from_bytes("{saved.name}.txt", "text/plain", saved.text.bytes)
      )}
    >
      "Download"
    </button>
    <button
      class="ghost small"
      aria-label="Remove {saved.name}"
      on.click={library.remove(saved.id)}
    >
      "Remove"
    </button>
  </p>
}

fn is_found(listed: Shared, search: Str) -> Bool {
  if codes.is_blank(search) { return true }
  text_search.contains("{listed.name} {listed.about}", search.trim())
    or listed.columns.any(
      column => text_search.contains(column.name, search.trim()) or has_cell(column, search)
    )
}

// A missing code such as N/A isn't among a column's codes, but she can still look for one.
fn has_cell(column: Column, search: Str) -> Bool {
  if codes.code_of(search, loosest) is some(loose) {
    // The column's codes rule most searches out quickly, but would take 1.5 for 15.
    code = codes.code_of(search, zeros_and_case)
    return column.loose_codes.has(loose)
      and column.cells.any(cell => codes.code_of(cell, zeros_and_case) == code)
  }

  wanted = unicode.trim(search)
  column.cells.any(cell => unicode.equals_no_case(unicode.trim(cell), wanted))
}
