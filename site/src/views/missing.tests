// What the page makes of cells such as N/A, which say that a code is missing.
import test_tabs { BrowserTab, css }
import ./helpers { download_rows, download_text, open_a_and_b }

with test_tabs

const tested = "school_id,tested / S1,40 / S2,50 / N/A,7 / N/A,9"
const budgets = "school_id,budget / S1,400 / S2,500 / N/A,70 / N/A,90 / N/A,5"

test "schools with no known code aren't given each other's budgets" {
  tab = open_a_and_b(tested, budgets)
  expect tab.texts(css(".outcome")) == ["4 → 2 rows"]
  expect tab.texts(css(".costs")) == ["2 lost · 0 repeated"] and tab.count(css(".caution")) == 0
  tab.click("Hop to B")
  expect tab.texts(css(".ledger dd")) == ["4", "−2", "+0", "2"]
  expect tab.is_visible("3 rows of B went unused") and tab.count(css(".double-count")) == 0
  tab.click("Keep unmatched rows")
  expect tab.texts(css(".ledger dd")) == ["4", "−0", "+0", "4"]
  expect download_text(tab, :exact).lines()[1..]
    == ["S1,40,S1,400", "S2,50,S2,500", "N/A,7,,", "N/A,9,,"]
}

test "missing codes make no link, likely or not" {
  tab = open_a_and_b("id,a / null,p / -,q / #N/A,r", "id,b / NULL,s / -,t / #n/a,u")
  expect tab.is_visible("A matches 0 tables") and tab.count(css(".coincidences")) == 0
  tab.click("Find a way")
  expect tab.texts(css(".answer"))[0].starts_with("Not with these tables.")
}

test "NA, 0 and None are codes, and a missing code is counted with the blanks" {
  tab = open_a_and_b(
    "id,a / NA,p / 0,q / None,r / n/a,v / ,w",
    "id,b / NA,s / 0,t / None,u / n/a,x",
  )
  tab.click("Hop to B")
  for setting in ["", "Ignore leading zeros", "Ignore capitals", "Ignore punctuation"] {
    if setting != "" { tab.click(setting) }
    expect tab.texts(css(".ledger dd")) == ["5", "−2", "+0", "3"]
    expect tab.texts(css(".misses li")) == ["blank or missing code never matches (2 rows)"]
  }
}

test "a missing code is still a cell to search for" {
  tab = open_a_and_b("id,a / S1,p /  Null ,q", "id,b / S1,s / N/A,t / ,u")
  for (search, found) in [("null", "A"), (" n/a", "B")] {
    tab.type("Find a table", search)
    expect tab.texts(css(".catalog strong")) == [found]
  }

  tab.type("Find a table", "#N/A")
  expect tab.is_visible("No table here has that.")
}

test "a missing code is still a cell that a total skips" {
  tab = open_a_and_b("id,cost / S1,1 / S2,2 / S3,N/A / S4,", budgets)
  tab.click("Start from here")
  tab.click("Totals")
  expect tab.texts(css(".sums td"))[2..] == ["3", "3", "3", "skips 1 unreadable cell"]
}

// An earlier version of the page offered this hop, and saved it.
test "a saved hop between columns that only share missing codes still opens" {
  tab = open_a_and_b("id,site / N/A,Oak", "id,site / N/A,Oak")
  tab.click("Hop to B")
  saved = tab.stored(:session, "trail") else panic("the hop was saved")
  tab.store(:session, "trail", saved.replace(`_column":1`, `_column":0`))
  tab.reload()
  expect tab.texts(css(".ledger dd")) == ["1", "−1", "+0", "0"]
  tab.type("Columns to match B by", "site = site")
  expect tab.texts(css(".ledger dd")) == ["1", "−0", "+0", "1"]
}

fn open_totals_of_grants(second: Str) -> BrowserTab {
  tab = open_a_and_b(
    `school,grant / S1,"1,200" / S2,` + second + " / S3,12.50 / S4,N/A / S5,null / S6,#N/A",
    budgets,
  )
  tab.click("Start from here")
  tab.click("Totals")
  tab
}

fn downloaded_grants(tab: BrowserTab) -> List<Text> {
  download_rows(tab, :spreadsheet).map(row => row[1])
}

test "amounts are still amounts when half of them are missing" {
  tab = open_totals_of_grants("950")
  expect tab.texts(css(".sums td"))[2..]
    == ["2,162.50", "2,162.50", "2,162.50", "skips 3 unreadable cells"]
  expect downloaded_grants(tab) == ["1,200", "950", "12.50", "N/A", "null", "#N/A"]
}

test "a leading zero is still protected when half of its column is missing" {
  tab = open_totals_of_grants("007")
  expect tab.is_visible("No column here looks like an amount.")
  expect downloaded_grants(tab)[1] == "'007"
}
