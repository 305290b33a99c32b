fn rows(text: Str) -> List<Text> {
  var found = List<Text>()
  each_row(text, ["bib", "name"], cells => {
    if cells[0] == "bad" { fail BadInput { message: "no good" } }
    found.push(cells.join("|"))
  })

  found
}

test "columns are found by name, and others are ignored" {
  expect rows("\u{feff}Name,club, BIB\r\n\"Lee, Ann\",x, 7 \r\n") == ["7|Lee, Ann"]
}

test "blank rows and repeated headings are skipped" {
  expect rows("bib,name\n1,Ann\n\n,\n\u{feff}Bib,name\n2,Bo") == ["1|Ann", "2|Bo"]
}

test "a fault in a row has its line" {
  expect rows("bib,name\n1,Ann\n\nbad,Bo\n") fails BadInput { line: 4, message: "no good" }
  expect rows("bib,name\n1,Ann\n2\n") fails BadInput { line: 3, .. }
}

test "a missing column is refused, even with no rows" {
  expect rows(each("", "name\n", "1,Ann\n")) fails BadInput {
    line: none,
    message: "there's no bib column; the first row must name bib, name",
  }
}
