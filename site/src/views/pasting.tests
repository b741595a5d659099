// A step that the other tests share.
import test_tabs { BrowserTab }

pub fn paste_table(tab: BrowserTab, title: Str, rows: Str) {
  tab.click("Add your own tables")
  tab.type("Name", title)
  tab.paste("Rows", rows)
  tab.click("Add")
}
