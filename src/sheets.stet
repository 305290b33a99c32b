// Reads CSV files whose columns are found by their headings.
import csv
import unicode
import ./layouts { Column, Layout, is_at_headings }

const byte_order_mark = "\u{feff}"

// What's wrong with a file. There's no line if the fault lies in the file as a whole.
pub data BadInput { line: Size? = none, message: Text }

// Calls `handle` with each row's cells for `columns`, in that order and trimmed. If it fails, the
// row's line is added to the failure.
pub fn each_row(text: Str, columns: [Column], handle: fn([Str]) fails BadInput) {
  // The reader skips a mark at the very start, so most files needn't be copied.
  has_more_marks = text.trim_prefix(byte_order_mark).contains(byte_order_mark)
  unmarked = if has_more_marks { without_file_marks(text) } else { "" }
  rows = if has_more_marks { unmarked[..] } else { text }
  read_rows(rows, columns, handle) catch csv.ParseError(e) {
    fail BadInput { line: e.line, message: "{e.kind.message()}" }
  }
}

// Whether the last row has no line break after it, as in a file that was copied mid-write. A last
// line of only commas and spaces doesn't count, but one of quoted empty cells does.
pub fn may_be_cut_short(text: Str) -> Bool {
  last_line = text.cut_last('\n').1 else text
  last_line.replace(byte_order_mark, "").split(',').any(cell => not trimmed(cell).is_empty())
}

// Each file that's joined on may bring a byte-order mark, which would hide a quote that follows it.
// So this drops the marks that begin a row, and keeps those that are part of a cell.
fn without_file_marks(text: Str) -> Text {
  var kept = "", is_in_quotes = false, is_line_blank = true
  for piece in text.split_text(byte_order_mark) {
    if is_in_quotes or not is_line_blank { kept.add(byte_order_mark) }
    kept.add(piece)

    if piece.count(`"`) % 2 == 1 { is_in_quotes = not is_in_quotes }
    is_line_blank = match piece.cut_last('\n') {
      (_, some(last_line)) => unicode.trim(last_line).is_empty()
      (_, none) => is_line_blank and unicode.trim(piece).is_empty()
    }
  }

  kept
}

// Files may have been joined end to end, so each row of headings gives the layout of those below
// it.
fn read_rows(text: Str, columns: [Column], handle: fn([Str]) fails BadInput) {
  var reader = csv.reader(text, ',')
  _ = next_filled_row(edit reader)  // If there is none, the headings are reported as missing.
  var layout = Layout(reader, columns)
  while next_filled_row(edit reader) {
    if is_at_headings(reader, layout, columns) {
      layout = Layout(reader, columns)
      continue
    }

    if reader.row.size != layout.headings.size {
      fail csv.ParseError { line: reader.line, kind: :wrong_cell_count }
    }

    cells = layout.positions.map(at => trimmed(reader.row[at]))
    handle(cells) catch e { fail BadInput { line: reader.line, message: e.message } }
  }
}

// Moves on to the next row that isn't blank, or returns false if there is none.
fn next_filled_row(edit reader: csv.Reader) -> Bool {
  while reader.next() {
    if reader.row.any(cell => not trimmed(cell).is_empty()) { return true }
  }

  false
}

// A program that saves a file again may move its byte-order mark into a cell.
pub fn trimmed(cell: Str) -> Str { unicode.trim(cell.trim_prefix(byte_order_mark)) }
