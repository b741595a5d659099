import ./samples { sample }
import ./trail { Step }

fn agents() -> Trail {
  step = Step { from: 0, from_column: 0, to: "b", to_column: 0, keeps_unmatched: true }
  Trail(sample("a", "id,pay / 007,\"1,200\" / 12,5"))
      .hop(step, sample("b", "id,note / 007,=SUM(A1)"))
    else panic("it's small")
}

expect exact_csv(agents())
  == "a: id,a: pay,b: id,b: note\r\n007,\"1,200\",007,=SUM(A1)\r\n12,5,,\r\n"

test "a spreadsheet can't drop zeros or run formulas" {
  expect csv.rows(spreadsheet_csv(agents()), ',')[1..]
    == [["'007", "1,200", "'007", "'=SUM(A1)"], ["12", "5", "", ""]]
}
