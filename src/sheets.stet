// Reads CSV files whose columns are found by their headings.
import csv

// What's wrong with a file. There's no line if the fault lies in the file as a whole.
pub data BadInput { line: Size? = none, message: Text }

// Calls `handle` with each row's cells for `columns`, in that order and trimmed. If it fails, the
// row's line is added to the failure.
pub fn each_row(text: Str, columns: [Str], handle: fn([Str]) fails BadInput) {
  read_rows(text, columns, handle) catch csv.ParseError(e) {
    fail BadInput { line: e.line, message: "{e.kind.message()}" }
  }
}

fn read_rows(text: Str, columns: [Str], handle: fn([Str]) fails BadInput) {
  var reader = csv.named_reader(text, ',')
  reader.rename_columns(name => name.trim().lower_ascii())
  positions = columns.map(column => {
    reader.names.find_where(name => name == column) else fail BadInput {
      message: "there's no {column} column; the first row must name {columns.join(", ")}",
    }
  })

  while reader.next() {
    if reader.row.all(cell => cell.is_blank()) { continue }
    cells = positions.map(at => reader.row[at].trim())
    if is_heading(cells, columns) { continue }
    handle(cells) catch e { fail BadInput { line: reader.line, message: e.message } }
  }
}

// Files that were joined end to end have their headings more than once. A byte-order mark may come
// with them.
fn is_heading(cells: [Str], columns: [Str]) -> Bool {
  for at, cell in cells {
    if not cell.trim_prefix("\u{feff}").equals_no_case_ascii(columns[at]) { return false }
  }

  true
}
