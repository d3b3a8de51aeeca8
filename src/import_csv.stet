// Adds the rows of a CSV file to a table.
import csv
import ./database { Database }
import ./modify { positions_of, table_named }
import ./refusal { refuse }
import ./tokens { spell }
import ./values { Rows, Value }
import ./schema

// The header names the columns, and those that it leaves out are NULL. So is an empty cell, unless
// it's quoted and its column holds text. Returns the number of rows.
pub fn import_csv(edit database: Database, name: Str, text: Str) -> Int {
  table = table_named(database, name)
  rows = read_rows(table, text) catch csv.ParseError(problem) { fail refuse("{problem}") }
  count = rows.size
  database.add_rows(table.id(), rows)
  count
}

fn read_rows(table: schema.Relation, text: Str) -> Rows {
  var reader = csv.reader_with_blank_lines(text.trim_prefix("\u{feff}"), ',')
  if not reader.next() { fail refuse("the CSV has no header") }
  names = reader.row.map(name => {
    if table.columns.any(column => column.name == name) { copy name } else { name.lower_ascii() }
  })

  positions = positions_of(table, names)
  var rows = Rows(), nulls = List<Bool>()
  while reader.next_with_nulls(edit nulls) {
    // With one column, a blank line is how a NULL is written.
    if nulls == [true] and positions.size > 1 { continue }
    if reader.row.size != positions.size {
      fail refuse("line {reader.line}: expected {positions.size} cells, not {reader.row.size}")
    }

    var row = List.filled(table.columns.size, Value.null)
    for at, cell in reader.row {
      column = table.columns[positions[at]]
      if nulls[at] or (cell.is_empty() and column.kind != :text) { continue }
      row[positions[at]] = column.kind.read(cell) else fail refuse(
        "line {reader.line}: {spell(column.name)} is {column.kind.name}, not '{cell}'"
      )
    }

    rows.push(row)
  }

  rows
}
