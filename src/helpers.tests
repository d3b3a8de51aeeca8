// Catalogs for the tests of other modules.
import ./database { Database }
import ./refusal { Refusal }
import ./resolve { resolve_text }
import ./script
import ./statements { parse_script }
import ./store { Home, Manifest }

pub const table_t = "CREATE TABLE t (a INT, b INT); INSERT INTO t VALUES (1, 2), (3, NULL), (0, 6);"

pub fn catalog(sql: Str) -> Database {
  from constants

  var database = Database(none, Manifest.empty())
  _ = script.run(edit database, sql)
  database
}

// Makes an empty catalog on the test's disk, and holds its lock.
pub fn new_home() -> Home {
  store.create("db")
  store.lock("db", shared: false)
}

// Saves the changes, and opens the new version.
pub fn saved_in(home: Home, database: Database) -> Database {
  from home

  _ = store.commit(home, store.load(home), database.draft())
  Database(home, store.load(home))
}

// Runs a script as earlier releases did, which saved views that are refused today.
pub fn run_leniently(edit database: Database, sql: Str) {
  _ = script.run_statements(edit database, parse_script(sql, is_strict: false))
}

// The rows of a query, with a dash for NULL and a semicolon between rows.
pub fn answer(database: Database, sql: Str) -> Text {
  rows = database.run(resolve_text(sql, database.schema.headings).plan)
  rows.map(row => row.map(value => value.as_text() else "-").join(" ")).join(";")
}

// Why the script is refused.
pub fn refusal_of(sql: Str) -> Text {
  _ = catalog(sql) catch Refusal(problem) { return problem.message }
  "it's accepted"
}
