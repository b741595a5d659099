// The steps that the page's tests share.
import csv
import test_tabs { BrowserTab, css, open_tab }

// The rows may be written on one line, with " / " between them and ⇥ for a tab.
pub fn paste_table(tab: BrowserTab, title: Str, rows: Str) {
  tab.click("Add your own tables")
  tab.type("Name", title)
  tab.paste("Rows", rows.replace(" / ", "\n").replace("⇥", "\t"))
  tab.click("Add")
}

// Pastes each table under its name, hides the portal, and centers the first.
pub fn open_with(tables: [(Str, Str)]) -> BrowserTab {
  tab = open_tab("/")
  for (title, rows) in tables { paste_table(tab, title, rows) }
  tab.click("Include the portal")
  tab.click("Center {tables[0].0}")
  tab
}

pub fn open_a_and_b(a: Str, b: Str) -> BrowserTab { open_with([("A", a), ("B", b)]) }

pub fn ask(tab: BrowserTab, from: Str, to: Str) {
  tab.type("First table", from)
  tab.type("Second table", to)
  tab.click("Find a way")
}

pub fn add_pair(tab: BrowserTab, target: Str, pair: Str) {
  tab.click("Add a pair for {target}")
  tab.type("Further columns to match {target} by", pair)
  tab.click("Add these columns")
}

// The number of rows at each stop of the trail.
pub fn row_counts(tab: BrowserTab) -> List<Text> { tab.texts(css(".crumbs b")) }

pub table Download | label: Str {
  exact            | "CSV for a program, exactly as shown"
  spreadsheet      | "CSV for a spreadsheet, with zeros protected"
}

pub fn press_download(tab: BrowserTab, kind: Download) {
  tab.click("Download")
  tab.click(kind.label)
}

pub fn download_text(tab: BrowserTab, kind: Download) -> Text {
  earlier = tab.downloads().size
  press_download(tab, kind)
  tab.downloads()[earlier].text()
}

// The cells of a download, without its line of titles.
pub fn download_rows(tab: BrowserTab, kind: Download) -> List<List<Text>> {
  csv.rows(download_text(tab, kind), ',')[1..]
}

// The names of her own tables in the catalog.
pub fn own_names(tab: BrowserTab) -> List<Text> { tab.texts(css(".catalog li:has(.icon) strong")) }
