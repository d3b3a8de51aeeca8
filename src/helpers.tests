// Catalogs for the tests of other modules, and ways to query them.
import ./database { Database }
import ./refusal { Refusal }
import ./resolve { resolve_text }
import ./script
import ./statements { parse_script }
import ./store { Home, Manifest }
import ./values { Rows }

pub const table_t = "CREATE TABLE t (a INT, b INT); INSERT INTO t VALUES (1, 2), (3, NULL), (0, 6);"

pub fn catalog(sql: Str) -> Database {
  from constants

  var database = Database(none, Manifest.empty())
  _ = script.run(edit database, sql)
  database
}

// Makes an empty catalog on the test's disk, and holds its lock.
pub fn new_home() -> Home {
  store.create("db")
  store.lock("db", shared: false)
}

// Saves the changes, and opens the new version.
pub fn saved_in(home: Home, database: Database) -> Database {
  from home

  _ = store.commit(home, store.load(home), database.draft())
  Database(home, store.load(home))
}

// Runs a script as earlier releases did, which saved views that are refused today.
pub fn run_leniently(edit database: Database, sql: Str) {
  _ = script.run_statements(edit database, parse_script(sql, :lenient))
}

pub fn query_rows(database: Database, sql: Str) -> Rows {
  database.run(resolve_text(sql, database.schema.headings).plan)
}

// Writes rows on one line, with a dash for NULL and a semicolon between rows.
pub fn one_line(rows: Rows) -> Text {
  rows.map(row => row.map(value => value.as_text() else "-").join(" ")).join(";")
}

pub fn answer(database: Database, sql: Str) -> Text { one_line(query_rows(database, sql)) }

// Runs a script on an empty catalog, and returns its refusal, or none if it's accepted.
fn try_script(sql: Str) -> Refusal? {
  _ = catalog(sql) catch Refusal(problem) { return problem }
  none
}

// Why the script is refused.
pub fn refusal_of(sql: Str) -> Text { try_script(sql)?.message else "it's accepted" }

// The offset in the script that its refusal points to.
pub fn place_of_refusal(sql: Str) -> Int {
  try_script(sql)?.at else panic("the script should be refused, with a place")
}
