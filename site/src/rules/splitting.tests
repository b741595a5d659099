// Which way a text is split. reading.tests checks the cells that come of it.
fn layout_for(written: Str) -> Layout { layout_of(written.replace(" / ", "\n").replace("⇥", "\t")) }

test layout_for {
  "id,n / 007,2"                          => :delimited(',')
  "id;n / 007;1,5"                        => :delimited(';')
  "id,n⇥ / 007,2"                         => :delimited(',')
  "id,⇥n / 007,⇥2"                        => :padded
  "id,⇥n,⇥m / 007,⇥2,⇥3 / 008,⇥4,⇥5"      => :padded
  "id;⇥n / 007;⇥2"                        => :tabs_with_quoted_cells
  "id⇥Street, town / 007⇥High St, Ayr"    => :tabs_with_quoted_cells
  `id⇥inn / 1⇥"The Elms / 2⇥Oak`          => :tabs_with_bare_quotes
  `id⇥ward / 1⇥" / 2⇥" / Source: council` => :tabs_with_quoted_cells
}

test "neither way with a spreadsheet's quotation marks could do the other's job" {
  unclosed = "id\tinn\n1\t\"The Elms\n2\tOak"
  expect filled_lines(unclosed)[1].1 == ["1", `"The Elms`]
  expect split(with_dittos_quoted(unclosed), '\t', :allow_stray) fails

  mixed = "id\tward\n1\t\"\n2\t\"South\nEast\""
  expect filled_lines(mixed)[1..].map(line => line.1) == [["1", `"`], ["2", "South\nEast"]]
  expect split(mixed, '\t', :off).size == 4
}
