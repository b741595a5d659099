import ./samples { by_columns, sample }
import ./trail { Step }

test "a row counts once toward a dot, however often a later hop repeats it" {
  step = Step { ..by_columns(1, ""), keeps_unmatched: true }
  areas = Trail(sample("areas", "code,name,people / 1,North,100 / 2,South,200 / 3,East,300"))
  with_stops = areas.hop(step, sample("stops", "code,trips / 1,10 / 1,10 / 1,40 / 2,7 / 2,"))
    else panic("it's small")
  whole = with_stops.hop(step, sample("parks", "code / 1 / 1 / 2")) else panic("it's small")
  [people, _, total_trips, average_trips] = measures_of(whole) else panic("there are two amounts")
  expect dots(whole, 0, total_trips, people)
    == [Dot { label: "North", x: 60.0, y: 100.0 }, Dot { label: "South", x: 7.0, y: 200.0 }]
  expect dots(whole, 0, average_trips, people).map(dot => dot.x) == [20.0, 7.0]
}

fn correlation_of(ys: [F64]) -> F64? {
  correlation(List.filled_by(ys.size, at => Dot { label: "", x: F64(at), y: ys[at] }))
}

test "a correlation needs three dots that vary" {
  expect correlation_of([6.0, 4.0, 2.0]) == -1.0
  expect correlation_of([1.0, 3.0, 2.0]) == 0.5
  expect correlation_of([1.0, 3.0]) is none and correlation_of([0.1, 0.1, 0.1]) is none
}

type Copies = List<u8> where 3 <= it.size <= 6

test "no sum or average of the same amount makes it vary" (cents: i32, copies: Copies) {
  amount = F64(cents) / 100.0
  averages = copies.map(count => mean(List.filled(Int(count) + 1, amount)))
  refunds = copies.map(count => F64(count) / 100.0 + 0.1 - F64(count) / 100.0 - 0.1)
  expect correlation_of(averages) is none and correlation_of(refunds) is none
}

test "a measure that varies by a cent has a correlation" (cents: i32) {
  values = [0, 1, 2].map(more => F64(Int(cents) + more) / 100.0)
  expect correlation_of(values) is some(r) and r > 0.999
}

test "a dot isn't labeled with the whole of a long cell" {
  outline = "POLYGON ".repeat(10_000)
  wards = Trail(sample("wards", "outline,people / A{outline},1 / B{outline},1"))
  [people, _] = measures_of(wards) else panic("there's one amount")
  expect dots(wards, 0, people, people).map(dot => dot.label.size) == [120, 120]
}
