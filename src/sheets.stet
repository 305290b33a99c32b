// Reads CSV files whose columns are found by their headings.
import csv
import unicode

const byte_order_mark = "\u{feff}"

// What's wrong with a file. There's no line if the fault lies in the file as a whole.
pub data BadInput { line: Size? = none, message: Text }

// Calls `handle` with each row's cells for `columns`, in that order and trimmed. If it fails, the
// row's line is added to the failure.
//
// An ordinary row may hold the headings' words too. `is_ordinary` is given such a row's cells for
// `columns`, and returns none if any text would do for them.
pub fn each_row(
  text: Str,
  columns: [Str],
  is_ordinary: fn([Str]) -> Bool?,
  handle: fn([Str]) fails BadInput,
) {
  // The reader skips a mark at the very start, so most files needn't be copied.
  has_more_marks = text.trim_prefix(byte_order_mark).contains(byte_order_mark)
  unmarked = if has_more_marks { without_file_marks(text) } else { "" }
  rows = if has_more_marks { unmarked[..] } else { text }
  read_rows(rows, columns, is_ordinary, handle) catch csv.ParseError(e) {
    fail BadInput { line: e.line, message: "{e.kind.message()}" }
  }
}

// Whether the last row has no line break after it, as in a file that was copied mid-write. A blank
// row is ignored here too.
pub fn may_be_cut_short(text: Str) -> Bool {
  last_line = text.cut_last('\n').1 else text
  last_line.replace(byte_order_mark, "").split(',').any(cell => not trimmed(cell).is_empty())
}

// Each file that's joined on may bring a byte-order mark, which would hide a quote that follows it.
// So this drops the marks that begin a row, and keeps those that are part of a cell.
fn without_file_marks(text: Str) -> Text {
  var kept = "", is_in_quotes = false, is_line_blank = true
  for piece in text.split_text(byte_order_mark) {
    if is_in_quotes or not is_line_blank { kept.add(byte_order_mark) }
    kept.add(piece)

    if piece.count(`"`) % 2 == 1 { is_in_quotes = not is_in_quotes }
    is_line_blank = match piece.cut_last('\n') {
      (_, some(last_line)) => unicode.trim(last_line).is_empty()
      (_, none) => is_line_blank and unicode.trim(piece).is_empty()
    }
  }

  kept
}

// Files may have been joined end to end, so each row of headings gives the layout of those below
// it.
fn read_rows(
  text: Str,
  columns: [Str],
  is_ordinary: fn([Str]) -> Bool?,
  handle: fn([Str]) fails BadInput,
) {
  var reader = csv.reader(text, ',')
  _ = next_filled_row(edit reader)  // If there is none, the headings are reported as missing.
  var layout = Layout(reader, columns)
  while next_filled_row(edit reader) {
    if is_at_headings(reader, layout, columns, is_ordinary) {
      layout = Layout(reader, columns)
      continue
    }

    if reader.row.size != layout.headings.size {
      fail csv.ParseError { line: reader.line, kind: :wrong_cell_count }
    }

    cells = layout.positions.map(at => trimmed(reader.row[at]))
    handle(cells) catch e { fail BadInput { line: reader.line, message: e.message } }
  }
}

// Whether the reader's current row begins a joined file. Fails if there's no telling.
fn is_at_headings(
  reader: csv.Reader,
  above: Layout,
  columns: [Str],
  is_ordinary: fn([Str]) -> Bool?,
) -> Bool {
  row = reader.row
  if not names_every_column(row, columns) { return false }
  if row.size != above.headings.size { return true }
  if is_ordinary(above.positions.map(at => trimmed(row[at]))) is some(answer) { return not answer }

  var extras = copy row
  for at in reverse above.positions.sorted() { _ = extras.remove(at) }
  if names_every_column(extras, columns) and sorted_words(row) != sorted_words(above.headings) {
    fail BadInput {
      line: reader.line,
      message: "can't tell this row from headings: its extra columns hold {columns.join(", ")}",
    }
  }

  true
}

fn names_every_column(cells: [Text], columns: [Str]) -> Bool {
  columns.all(column => cells.any(cell => is_heading(cell, column)))
}

fn sorted_words(row: [Text]) -> List<Text> {
  row.map(cell => unicode.lower(trimmed(cell))).sorted()
}

// A row of headings, and where each wanted column is in it.
type Layout { headings: List<Text>, positions: List<Int> }

// The reader's current row has the headings.
fn Layout.new(reader: csv.Reader, columns: [Str]) -> Layout {
  positions = columns.map(column => {
    if reader.row.count(cell => is_heading(cell, column)) > 1 {
      fail csv.ParseError { line: reader.line, kind: :duplicate_column }
    }

    reader.row.find_where(cell => is_heading(cell, column)) else fail BadInput {
      message: "there's no {column} column; the first row must name {columns.join(", ")}",
    }
  })

  Layout { headings: reader.row, positions }
}

// Moves on to the next row that isn't blank, or returns false if there is none.
fn next_filled_row(edit reader: csv.Reader) -> Bool {
  while reader.next() {
    if reader.row.any(cell => not trimmed(cell).is_empty()) { return true }
  }

  false
}

pub fn is_heading(cell: Str, column: Str) -> Bool { trimmed(cell).equals_no_case_ascii(column) }

// A program that saves a file again may move its byte-order mark into a cell.
fn trimmed(cell: Str) -> Str { unicode.trim(cell.trim_prefix(byte_order_mark)) }
