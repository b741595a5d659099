// Steps that the other tests share.
import test_tabs { BrowserTab }

pub fn paste_table(tab: BrowserTab, title: Str, rows: Str) {
  tab.click("Add your own tables")
  tab.type("Name", title)
  tab.paste("Rows", rows)
  tab.click("Add")
}

pub fn add_pair(tab: BrowserTab, target: Str, pair: Str) {
  tab.click("Add a pair for {target}")
  tab.type("Further columns to match {target} by", pair)
  tab.click("Add these columns")
}
