// Adding tables of one's own, by pasting them or from files.
import icons { Icon }
import uploads
import widgets/toasts
import ../journey
import ../library
import ../rules/dataset { distinct_names }
import ../rules/reading { Problem, read_grid }
import ./modal { Modal }

const example = """
  school,travel,pupils
  305,walk,410
  305,bus,220
  720,walk,180
  720,bus,305
  1132,walk,95
  1625,car,240
  9999,bus,12
  ,walk,30
  """

// The draft is kept out here, so that closing the dialog by accident doesn't lose it.
var name = ""
var text = ""
var is_open = false
var file_problems = List<Text>()

pub view AddButton() {
  <button class="primary" on.click={(@is_open, @file_problems) = (true, [])}>
    <Icon name={icons.clipboard_paste}/>"Add your own tables"
  </button>
  if @is_open {
    <Modal title="Add a table" on.close={@is_open = false}>
      <uploads.DropZone on.files={add_files(value)}><Form/></uploads.DropZone>
    </Modal>
  }
}

view Form() {
  live check = check_draft(@text)

  <form on.submit={if add_draft() { @is_open = false }}>
    <label>"Name" <input placeholder="My table" maxlength="60" value={edit @name}/></label>
    <label>
      "Rows"
      // A spreadsheet may copy a picture along with its cells, which the drop zone mustn't take.
      <textarea
        on.paste={event.stop_propagation()}
        id="pasted"
        autofocus
        spellcheck="false"
        placeholder="Paste cells from a spreadsheet, or CSV. The first line names the columns."
        value={edit @text}
      ></textarea>
    </label>
    <p class="draft" class.lost={not @check.is_table and not @text.is_blank()} role="status">
      {@check.message}
    </p>
    for at, problem in @file_problems key at { <p class="lost" role="alert">{problem}</p> }
    <div class="row">
      <uploads.FileButton accept=".csv,.tsv,.txt" on.files={add_files(value)}>
        "Open files"
      </uploads.FileButton>
      <button
        type="button"
        class="ghost"
        disabled={not @text.is_blank()}
        on.click={(@name, @text) = ("Travel survey", example)}
      >
        "Fill in an example"
      </button>
      <button class="primary end" disabled={not @check.is_table}>"Add"</button>
      <button
        type="button"
        disabled={not @check.is_table}
        on.click={if add_draft() { Window.focus("pasted") }}
      >
        "Add, then paste another"
      </button>
    </div>
  </form>
}

data Check { is_table: Bool, message: Text }

fn check_draft(draft: Str) -> Check {
  if draft.is_blank() {
    return Check { is_table: false, message: "Your tables never leave this browser." }
  }

  grid = read_grid(draft) catch problem {
    return Check { is_table: false, message: problem.message() }
  }

  Check {
    is_table: true,
    message: "{grid.rows.size.with_noun("row", "rows")}, under {distinct_names(grid.header).join(" · ")}",
  }
}

fn add_draft() -> Bool {
  add(@name, @text) catch _ { return false }
  (@name, @text) = ("", "")
  true
}

fn add(title: Str, rows: Str) {
  journey.center_on(library.add(title, rows))
  matches = library.all.likely_neighbors(journey.center.id).size
  toasts.show(
    "Added {journey.center.name}, which matches {matches.with_noun("table", "tables")}.",
    kind: :success,
  )
}

action add_files(files: List<File>) {
  queue if running

  @file_problems = []
  for file in files {
    if await add_file(file) is some(problem) {
      @file_problems.push("{Files.name(file)}: {problem}")
    }
  }

  if @file_problems.is_empty() { @is_open = false }
}

// Returns what's wrong with the file, if it can't be added.
fn add_file(file: File) -> Text? {
  if Files.size(file) > reading.max_bytes { return Problem.too_large.message() }
  rows = await Files.read_text(file)
    else return "That isn't UTF-8 text. Save it as CSV UTF-8, or paste its cells."
  file_name = Files.name(file)
  add(file_name.cut_last('.').0, rows) catch problem { return problem.message() }
  none
}
