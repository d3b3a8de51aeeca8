import ./helpers { answer, catalog }
import ./refusal { Refusal }
import ./report
import ./resolve { resolve_text }
import ./values { Value }

fn imported(text: Str) -> Text {
  var database = catalog("CREATE TABLE t (n INT, s TEXT, b BOOL)")
  _ = import_csv(edit database, "t", text) catch Refusal(problem) { return problem.message }
  answer(database, "SELECT * FROM t")
}

test imported {
  "S,n\r\n\"a,b\",1\r\n\r\n,\"\"\r\n\"\",3" => "1 a,b -;- - -;3  -"
  "b\ntrue\n\nf\n"                          => "- - true;- - -;- - false"
  "n\n1\nx\n"                               => "line 3: n is integer, not 'x'"
  "n,s\n1\n"                                => "line 2: expected 2 cells, not 1"
  "z\n1\n"                                  => "t has no column called z"
  ""                                        => "the CSV has no header"
}

test "text that's exported as CSV is imported unchanged" (cells: List<Text?>) {
  var database = catalog("CREATE TABLE t (s TEXT)")
  rows: values.Rows =
    cells.map(cell => List.filled(1, cell.map(text => Value.text(text)) else :null))
  resolved = resolve_text("SELECT * FROM t", database.schema.headings)
  _ = import_csv(edit database, "t", report.as_csv(resolved.columns, rows))
  expect database.run(resolved.plan) == rows
}
