import ./reading { read_dataset }
import ./samples { by_columns, sample }
import ./sheets { Sheet, Style }
import ./trail { Step }

fn agents() -> Trail {
  step = Step { ..by_columns(1, "b"), keeps_unmatched: true }
  Trail(sample("a", "id,pay / 007,\"1,200\" / 12,5"))
      .hop(step, sample("b", "id,note / 007,=SUM(A1)"))
    else panic("it's small")
}

expect exact_csv(agents())
  == "a: id,a: pay,b: id,b: note\r\n007,\"1,200\",007,=SUM(A1)\r\n12,5,,\r\n"

expect cell_bytes(agents()) == "0071,200007=SUM(A1)125".size

test "a spreadsheet can't drop zeros or run formulas" {
  expect csv.rows(spreadsheet_csv(agents()), ',')[1..]
    == [["'007", "1,200", "'007", "'=SUM(A1)"], ["12", "5", "", ""]]
}

test "a spreadsheet can't round off a long code, whatever its column is called" {
  parcels = sample("a", "parcel,card / 400638133393,4006381333931234567 / 12,5 / 13,6")
  step = by_columns(1, "b")
  joined = Trail(parcels).hop(step, sample("b", "parcel / 400638133393")) else panic("it's small")
  expect csv.rows(spreadsheet_csv(joined), ',')[1..]
    == [["'400638133393", "'4006381333931234567", "'400638133393"]]
}

fn pasted(sheet: Sheet, style: Style) -> Trail {
  Trail(read_dataset("t", "T", "", sheet.text(style)) catch _ { panic("it has a row") })
}

fn titled(sheet: Sheet) -> List<List<Text>> {
  [sheet.header().map(name => "T: {name}")] + sheet.filled_rows()
}

test "the exact download has the cells that were pasted" (sheet: Sheet, style: Style) {
  if sheet.filled_rows().is_empty() { return }
  expect csv.rows(exact_csv(pasted(sheet, style)), ',') == titled(sheet)
}

test "the spreadsheet download only adds apostrophes, and has one before each leading zero" (
  sheet: Sheet,
  style: Style,
) {
  if sheet.filled_rows().is_empty() { return }
  found = csv.rows(spreadsheet_csv(pasted(sheet, style)), ',')
  expect found.map(row => row.map(cell => csv.unescape_formula(cell))) == titled(sheet)
  for at, row in sheet.filled_rows() {
    for column, cell in row {
      if cell is "007" | "00" | " 012 " | "=A1" { expect found[at + 1][column] == "'{cell}" }
    }
  }
}

test "the codes that a hop matched by are protected, and the amounts beside them still add up" (
  digits: u32,
) {
  code = each("{100_000_000_000 + Int(digits)}", "{digits}E5", "{digits}.10")
  (a, b) = (
    sample("a", "site,cost / {code},1.50 / 7,2 / 8,3"),
    sample("b", "cost,site / \"1,200\",{code} / 2,7 / 3,8"),
  )
  joined = Trail(a).hop(Step { ..by_columns(1, "b"), to_column: 1 }, b) else panic("it's small")
  expect csv.rows(spreadsheet_csv(joined), ',')[1] == ["'{code}", "1.50", "1,200", "'{code}"]
}
