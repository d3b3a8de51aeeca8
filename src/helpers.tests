// Catalogs that are only in memory, for the tests of other modules.
import ./database { Database }
import ./refusal { Refusal }
import ./resolve { resolve_text }
import ./script
import ./statements { parse_script }
import ./store { Manifest }

pub fn catalog(sql: Str) -> Database {
  var database = Database("unused", Manifest.empty())
  _ = script.run(edit database, sql)
  database
}

// Runs a script as earlier releases did, which saved views that are refused today.
pub fn run_leniently(edit database: Database, sql: Str) {
  _ = script.run_statements(edit database, parse_script(sql, is_strict: false))
}

// The rows of a query, with a dash for NULL and a semicolon between rows.
pub fn answer(database: Database, sql: Str) -> Text {
  rows = database.run(resolve_text(sql, database.schema.headings).plan)
  rows.map(row => row.map(value => value.as_text() else "-").join(" ")).join(";")
}

// Why the script is refused.
pub fn refusal_of(sql: Str) -> Text {
  _ = catalog(sql) catch Refusal(problem) { return problem.message }
  "it's accepted"
}
