// Reads CSV files whose columns are found by their headings.
import csv
import unicode

const byte_order_mark = "\u{feff}"

// What's wrong with a file. There's no line if the fault lies in the file as a whole.
pub data BadInput { line: Size? = none, message: Text }

// Calls `handle` with each row's cells for `columns`, in that order and trimmed. If it fails, the
// row's line is added to the failure.
pub fn each_row(text: Str, columns: [Str], handle: fn([Str]) fails BadInput) {
  // The reader skips a mark at the very start, so most files needn't be copied.
  has_more_marks = text.trim_prefix(byte_order_mark).contains(byte_order_mark)
  unmarked = if has_more_marks { without_file_marks(text) } else { "" }
  read_rows(if has_more_marks { unmarked } else { text }, columns, handle) catch csv.ParseError(e) {
    fail BadInput { line: e.line, message: "{e.kind.message()}" }
  }
}

// Each file that's joined on may bring a byte-order mark, which would hide a quote that follows it.
// So this drops the marks that begin a row, and keeps those that are part of a cell.
fn without_file_marks(text: Str) -> Text {
  var kept = "", is_in_quotes = false, is_line_blank = true
  for piece in text.split_text(byte_order_mark) {
    if is_in_quotes or not is_line_blank { kept.add(byte_order_mark) }
    kept.add(piece)

    if piece.count(`"`) % 2 == 1 { is_in_quotes = not is_in_quotes }
    is_line_blank = match piece.cut_last('\n') {
      (_, some(last_line)) => unicode.trim(last_line).is_empty()
      (_, none) => is_line_blank and unicode.trim(piece).is_empty()
    }
  }

  kept
}

// Files may have been joined end to end, so each row of headings gives the layout of those below
// it.
fn read_rows(text: Str, columns: [Str], handle: fn([Str]) fails BadInput) {
  var reader = csv.reader(text, ',')
  _ = next_filled_row(edit reader)  // If there is none, the headings are reported as missing.
  var layout = Layout(reader, columns)
  while next_filled_row(edit reader) {
    if columns.all(column => reader.row.any(cell => is_heading(cell, column))) {
      layout = Layout(reader, columns)
      continue
    }

    if reader.row.size != layout.width {
      fail csv.ParseError { line: reader.line, kind: :wrong_cell_count }
    }

    cells = layout.positions.map(at => trimmed(reader.row[at]))
    handle(cells) catch e { fail BadInput { line: reader.line, message: e.message } }
  }
}

// Where each wanted column is, and how many cells a row has.
type Layout { positions: List<Int>, width: Size }

// The reader's current row has the headings.
fn Layout.new(reader: csv.Reader, columns: [Str]) -> Layout {
  positions = columns.map(column => {
    if reader.row.count(cell => is_heading(cell, column)) > 1 {
      fail csv.ParseError { line: reader.line, kind: :duplicate_column }
    }

    reader.row.find_where(cell => is_heading(cell, column)) else fail BadInput {
      message: "there's no {column} column; the first row must name {columns.join(", ")}",
    }
  })

  Layout { positions, width: reader.row.size }
}

// Moves on to the next row that isn't blank, or returns false if there is none.
fn next_filled_row(edit reader: csv.Reader) -> Bool {
  while reader.next() {
    if reader.row.any(cell => not trimmed(cell).is_empty()) { return true }
  }

  false
}

fn is_heading(cell: Str, column: Str) -> Bool { trimmed(cell).equals_no_case_ascii(column) }

// A program that saves a file again may move its byte-order mark into a cell.
fn trimmed(cell: Str) -> Str { unicode.trim(cell.trim_prefix(byte_order_mark)) }
