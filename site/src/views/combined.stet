// The table that the trail makes, and what can be done with it.
import icons { Icon }
import widgets/menus
import widgets/tabs
import widgets/toasts
import ../rules/exporting
import ../rules/trail { Trail }
import ./compare { Compare }
import ./rows { Rows }
import ./sums { Sums }

table Tab | title: Str {
  rows    | "Rows"
  totals  | "Totals"
  compare | "Compare"
}

pub view CombinedPanel(walked: Trail) {
  var chosen = Tab.rows

  // A search or a choice of columns is forgotten when the tables change.
  live table_ids = walked.tables.map(visited => visited.id).join(" ")

  <section class="panel" id="combined" tabindex="-1">
    <header>
      <hgroup>
        <h2>"The combined table"</h2>
        <p>
          "{walked.rows.size.with_noun("row", "rows")} from {walked.tables.size.with_noun("table", "tables")}."
        </p>
      </hgroup>
      <menus.Menu>
        view label() { <Icon name={icons.download}/>"Download" }
        <menus.MenuItem on.click={download(walked, is_exact: false)}>
          "CSV for a spreadsheet, with zeros protected"
        </menus.MenuItem>
        <menus.MenuItem on.click={download(walked, is_exact: true)}>
          "CSV for a program, exactly as shown"
        </menus.MenuItem>
      </menus.Menu>
    </header>
    <tabs.Tabs
      id="uses"
      aria-label="Ways to see the combined table"
      items={Tab.all}
      selected={@chosen}
      on.select={@chosen = value}
    >
      view label(tab) { {tab.title} }
    </tabs.Tabs>
    <tabs.Panel id="uses" class="pile">
      match @chosen {
        :rows => <Rows key={@table_ids} walked={walked} label="Combined table"/>
        :totals => <Sums walked={walked}/>
        :compare => <Compare key={@table_ids} walked={walked}/>
      }
    </tabs.Panel>
  </section>
}

fn download(walked: Trail, is_exact: Bool) {
  if exporting.cell_bytes(walked) > exporting.max_bytes {
    toasts.show(
      "That would be over {exporting.max_bytes / 1_000_000} MB, because long cells are repeated. "
        + "Try a shorter trail, or leave out the long column.",
      kind: :warning,
    )
    return
  }

  text = if is_exact { exporting.exact_csv(walked) } else { exporting.spreadsheet_csv(walked) }
  Files.download(Files.from_bytes("combined.csv", "text/csv", text.bytes))
}
