// Finds a file's columns by their headings, and tells an ordinary row from the headings of a file
// that's joined on.
import csv
import unicode
import ./notation
import ./sheets { BadInput, trimmed }

// A column that the file has to have. Any others are extra.
pub data Column { heading: Text, holds: Content = :text }

// What a column's cells look like. This only serves to tell rows from headings.
pub type Content = text | distance | time | one_of(Set<Text>)

// A row of headings, and where each wanted column is in it.
pub data Layout { headings: List<Text>, positions: List<Int> }

// The reader's current row has the headings.
pub fn Layout.new(reader: csv.Reader, columns: [Column]) -> Layout {
  positions = columns.map(column => {
    if reader.row.count(cell => is_heading(cell, column)) > 1 {
      fail csv.ParseError { line: reader.line, kind: :duplicate_column }
    }

    reader.row.find_where(cell => is_heading(cell, column)) else fail BadInput {
      message: "there's no {column.heading} column; the first row must name {listed(columns)}",
    }
  })

  Layout { headings: reader.row, positions }
}

// Whether the reader's current row begins a joined file. An ordinary row may hold the headings'
// words too, and this fails if there's no telling.
pub fn is_at_headings(reader: csv.Reader, above: Layout, columns: [Column]) -> Bool {
  row = reader.row
  if not names_every_column(row, columns) { return false }
  if row.size != above.headings.size { return true }
  if columns.any(column => column.holds is not :text) {
    return not is_well_formed(row, above, columns)
  }

  // Any text will do in these columns, as in an entry list, so their cells settle nothing.
  if is_in_doubt(row, above, columns) {
    fail BadInput {
      line: reader.line,
      message: "can't tell this row from headings: its extra columns hold {listed(columns)}",
    }
  }

  true
}

// Whether each wanted cell looks as it should, if the row is laid out as those above it are.
fn is_well_formed(row: [Text], above: Layout, columns: [Column]) -> Bool {
  for at, column in columns {
    cell = trimmed(row[above.positions[at]])
    fits = match column.holds {
      :text => true
      :distance => notation.parse_distance(cell) is not none
      :time => notation.parse_time(cell) is not none

      // A joined log may head an extra column with a time, and then its other headings give it
      // away. Without those, an unknown name is a misspelling, which the caller will report.
      :one_of(names) => names.has(cell) or not has_wanted_heading(row, above, columns)
    }

    if not fits { return false }
  }

  true
}

// Whether any of the wanted cells holds one of the headings' words.
fn has_wanted_heading(row: [Text], above: Layout, columns: [Column]) -> Bool {
  above.positions.any(at => columns.any(column => is_heading(row[at], column)))
}

// Whether the extra columns alone hold the headings' words, and the row isn't just the headings
// above in another order.
fn is_in_doubt(row: [Text], above: Layout, columns: [Column]) -> Bool {
  var extras = copy row
  for at in reverse above.positions.sorted() { _ = extras.remove(at) }
  names_every_column(extras, columns) and sorted_words(row) != sorted_words(above.headings)
}

fn names_every_column(cells: [Text], columns: [Column]) -> Bool {
  columns.all(column => cells.any(cell => is_heading(cell, column)))
}

fn is_heading(cell: Str, column: Column) -> Bool {
  trimmed(cell).equals_no_case_ascii(column.heading)
}

fn sorted_words(row: [Text]) -> List<Text> {
  row.map(cell => unicode.lower(trimmed(cell))).sorted()
}

fn listed(columns: [Column]) -> Text { columns.map(column => column.heading).join(", ") }
