fn rows(text: Str) -> List<Text> {
  var found = List<Text>()
  each_row(text, [Column { heading: "bib" }, Column { heading: "name" }], cells => {
    if cells[0] == "bad" { fail BadInput { message: "no good" } }
    found.push(cells.join("|"))
  })

  found
}

test "columns are found by name, and others are ignored" {
  expect rows("\u{feff}Name,club, BIB\r\n\"Lee, Ann\",x, 7 \r\n") == ["7|Lee, Ann"]
}

test "blank rows and repeated headings are skipped" {
  expect rows("bib,name\n1,Ann\n\n,\n\u{feff}Bib,name\n2,Bo") == ["1|Ann", "2|Bo"]
}

test "a fault in a row has its line" {
  expect rows("bib,name\n1,Ann\n\nbad,Bo\n") fails BadInput { line: 4, message: "no good" }
  expect rows("bib,name\n1,Ann\n2\n") fails BadInput { line: 3, .. }
}

test "a missing column is refused, even with no rows" {
  expect rows(each("", "name\n", "1,Ann\n")) fails BadInput {
    line: none,
    message: "there's no bib column; the first row must name bib, name",
  }
}

test "a joined file's rows are read by its own headings" {
  expect rows("bib,name\n1,Ann\n{each("name,bib\nBo,2", "bib,club,name\n2,x,Bo")}")
    == ["1|Ann", "2|Bo"]
}

test "the headings above in another order are headings, even in the extra columns" {
  expect rows(
    "bib,name,club,âge\n1,Ann,x,9\n{each("club,âge,bib,name", " ÂGE,Club ,Bib,name")}\nx,9,2,Bo"
  ) == ["1|Ann", "2|Bo"]
}

test "other headings are refused only if they're as wide, and all in the extra columns" {
  above = "bib,name,club,club\n1,Ann,x,y\n"
  expect rows(above + each("club,age,bib,name", "club,,bib,name")) fails BadInput { line: 3, .. }
  expect rows(above + each("age,bib,name,club\n9,2,Bo,x", "club,age,bib,name,wave\nx,9,2,Bo,1"))
    == ["1|Ann", "2|Bo"]
}

test "a blank row is skipped wherever it is, and however many cells it has" {
  blank = each(" ", "\t", ",", ",,")
  expect rows(each("bib,name\n1,Ann\n{blank}\n", "{blank}\nbib,name\n1,Ann\n")) == ["1|Ann"]
}

test "only the columns that are read need names of their own" {
  expect rows("bib,note,name,note\n1,x,Ann,y") == ["1|Ann"]
  expect rows("bib,name,Bib\n1,Ann,2") fails BadInput { line: 1, .. }
}

type Few = Int where 0 <= it <= 3

// What may lie in the middle of a name, and has to be kept.
table Inside  | text: Str {
  space       | " "
  comma       | ","
  quote       | "\""
  line_break  | "\n"
  mark        | "\u{feff}"
  marked_line | "\n\u{feff}"
}

type Line = runner(u8, List<Inside>) | blank(commas: Few)

// One of the files that are joined. `notes` says where it has extra columns. It has several marks
// if the files before it held nothing else.
data Sheet {
  blank_above: Few?,
  byte_order_marks: Few,
  quotes_every_cell: Bool,
  has_crlf: Bool,
  is_swapped: Bool,
  notes: List<Few>,
  lines: List<Line>,
}

fn Sheet.row(self, bib: Text, name: Text) -> Text {
  var cells: List<Text> = if @is_swapped { [name, bib] } else { [bib, name] }
  for at in @notes { cells.insert(min(at, cells.size), "note") }
  cells.map(cell => @written(cell)).join(",") + if @has_crlf { "\r\n" } else { "\n" }
}

fn Sheet.written(self, cell: Text) -> Text {
  if not @quotes_every_cell and not cell.bytes.any(byte => byte is ',' | '"' | '\n') { return cell }
  "\"{cell.replace(`"`, `""`)}\""
}

fn blank_row(commas: Few) -> Text { "{",".repeat(commas)} \n" }

test "however files are laid out and joined, they give the rows that were written" (
  first: Sheet,
  others: List<Sheet>,
) {
  var text = "", written = List<Text>()
  for sheet in [first] + others {
    text.add("\u{feff}".repeat(sheet.byte_order_marks))
    if sheet.blank_above is some(commas) { text.add(blank_row(commas)) }
    text.add(sheet.row("Bib", " name"))
    for line in sheet.lines {
      match line {
        :blank(commas) => text.add(blank_row(commas))
        :runner(bib, inside) => {
          name = "n{inside.map(piece => piece.text).join("")}{bib}"
          text.add(sheet.row("{bib}", name))
          written.push("{bib}|{name}")
        }
      }
    }
  }

  expect rows(text) == written
}

test "any kind of space around a cell is dropped" {
  space = each("\u{a0}", "\u{3000}")
  expect rows("bib{space},name\n{space}1{space},Ann\n{space}\n") == ["1|Ann"]
}

test "a byte-order mark doesn't hide a joined file's headings" {
  (gap, headings) = each(("", `"bib","name"`), ("\u{feff}", "bib,name"), (" ", "bib,name"))
  expect rows("bib,name\n1,Ann\n{gap}\u{feff}{headings}\n2,Bo") == ["1|Ann", "2|Bo"]
}

test "a fault in a joined file has its line in the whole" {
  joined = "bib,name\n1,\"Ann\nLee\"\n\u{feff}\"bib\",name\n"
  expect rows(joined + each("bad,Bo", "2", `2,B"o`)) fails BadInput { line: 5, .. }
}

test "a blank row after the last line break isn't a sign of a cut" {
  expect not may_be_cut_short("bib,name\n1,Ann\n{each("", " ", ", ,", "\u{feff}\u{feff}")}")
  expect may_be_cut_short("bib,name\n{each("1,", ",Ann ", "1,\"Ann\n\"")}")
}

test "a last row of quoted empty cells is a sign of a cut" {
  expect may_be_cut_short("bib,name\n1,Ann\n" + `"",""`)
}
