import ./helpers { answer, catalog, refusal_of, run_leniently }

const start = """
  CREATE TABLE t (a INT, b INT);
  INSERT INTO t VALUES (1, 2), (3, 4);
  CREATE VIEW v AS SELECT * FROM t WHERE b > 2;
  CREATE VIEW w AS SELECT v.a FROM v;
  """

fn sql_of(database: Database, view: Str) -> Text { database.schema.named(view).sql() else "" }

test "two columns can swap names" {
  database = catalog(
    start + "ALTER TABLE t RENAME a TO x; ALTER TABLE t RENAME b TO a; ALTER TABLE t RENAME x TO b"
  )
  expect sql_of(database, "v") == "SELECT b AS a, a AS b FROM t WHERE a > 2"
  expect answer(database, "SELECT a, b FROM v") == "3 4"
}

test "a name is passed up by renaming each layer" {
  database = catalog(
    start + "ALTER TABLE t RENAME a TO x; ALTER VIEW v RENAME a TO x; ALTER VIEW v RENAME TO big"
  )
  expect sql_of(database, "big") == "SELECT x, b FROM t WHERE b > 2"
  expect sql_of(database, "w") == "SELECT big.x AS a FROM big"
}

// A saved view's query after a change.
fn rewritten(query: Str, change: Str) -> Text {
  var database = catalog("")
  run_leniently(edit database, start + "CREATE VIEW x AS {query}; {change}")
  sql_of(database, "x")
}

test "a rename doesn't write what a script can't say" {
  expect rewritten("SELECT a n FROM t", "ALTER VIEW x RENAME n TO isnull")
    == `SELECT a "isnull" FROM t`
  expect rewritten("SELECT a AS n FROM t", "ALTER VIEW x RENAME n TO notnull")
    == "SELECT a AS notnull FROM t"

  sorted = "SELECT CAST(a AS TEXT), b AS n FROM t ORDER BY n"
  expect rewritten(sorted, "ALTER TABLE t RENAME a TO n")
    == "SELECT CAST(t.n AS TEXT), b AS n FROM t ORDER BY 2"
  expect rewritten(sorted, "ALTER VIEW x RENAME n TO a")
    == "SELECT CAST(t.a AS TEXT), b AS a FROM t ORDER BY 2"
}

test "no rewrite leaves ORDER BY beside a CAST of a call with the same name" {
  expect rewritten("SELECT CAST(abs(a) AS TEXT) FROM t ORDER BY b", "ALTER TABLE t RENAME b TO abs")
    == "SELECT CAST(abs(a) AS TEXT) FROM t ORDER BY t.abs"
  expect rewritten(
    "SELECT CAST(a AS TEXT) FROM t FULL JOIN w USING (a), (SELECT 1 coalesce) s ORDER BY coalesce",
    "ALTER TABLE t RENAME a TO n",
  )
    == "SELECT CAST(COALESCE(t.n, w.a) AS TEXT) FROM t FULL JOIN w ON t.n = w.a, "
      + "(SELECT 1 coalesce) s ORDER BY s.coalesce"
}

test "a view's list of names gives each CAST an alias, whatever the name" {
  name = each("n", `"?column?"`)
  expect sql_of(catalog("CREATE VIEW x ({name}) AS SELECT CAST(1 AS TEXT)"), "x")
    == "SELECT CAST(1 AS TEXT) AS {name}"
}

test "no rewrite leaves ORDER BY beside a CASE or a subquery of the same name" {
  rename = "ALTER TABLE t RENAME a TO n"
  expect rewritten("SELECT CASE b WHEN 2 THEN 9 ELSE a END, b AS n FROM t ORDER BY n", rename)
    == "SELECT CASE b WHEN 2 THEN 9 ELSE t.n END, b AS n FROM t ORDER BY 2"
  expect rewritten("SELECT (SELECT a), b AS n FROM t ORDER BY n", rename)
    == "SELECT (SELECT t.n), b AS n FROM t ORDER BY 2"

  widen = "CREATE OR REPLACE VIEW w AS SELECT a, b FROM v"
  expect rewritten("SELECT (SELECT * FROM w) FROM t ORDER BY a", widen)
    == "SELECT (SELECT a FROM w) FROM t ORDER BY t.a"
  expect rewritten("SELECT (SELECT w.* FROM w), b AS a FROM t ORDER BY a", widen)
    == "SELECT (SELECT w.a FROM w), t.b AS a FROM t ORDER BY 2"
}

fn refusal_after(sql: Str) -> Text { refusal_of(start + sql) }

test refusal_after {
  "ALTER TABLE t RENAME a TO b"                 => "t already has a column called b"
  "ALTER TABLE t RENAME c TO d"                 => "t has no column called c"
  "ALTER TABLE t RENAME TO w"                   => "there's already a table or view called w"
  "ALTER VIEW t RENAME TO x"                    => "t is a table"
  "CREATE OR REPLACE VIEW t AS SELECT 1"        => "t is a table"
  "CREATE VIEW x (p) AS SELECT 1, 2"            => "x has 2 columns, not 1"
  "CREATE OR REPLACE VIEW v AS SELECT * FROM w" => "v would depend on itself"
  "ALTER VIEW w DROP a"                         => "w.a is the only column"
  "DROP VIEW v"                                 => "v is still needed. With CASCADE, this would\n  drop view w (source: rows of v)"
}

fn names_after(sql: Str) -> Text {
  catalog(start + sql).schema.relations
    .map(
      (_, relation) => "{relation.label()}({relation.columns.map(column => column.name).join(" ")})"
    )
    .join(" ")
}

test names_after {
  "DROP VIEW w; DROP VIEW v RESTRICT" => "t(a b)"
  "DROP TABLE t CASCADE"              => ""
  "ALTER TABLE t DROP b CASCADE"      => "t(a)"
  "ALTER TABLE t DROP a CASCADE"      => "t(b) v(b)"
  "ALTER VIEW v DROP COLUMN b"        => "t(a b) v(a) w(a)"
  "CREATE VIEW n AS SELECT count(*) FROM w; ALTER TABLE t DROP a CASCADE" => "t(b) v(b)"
}

test "a column that's named, but changes nothing, isn't needed" {
  database = catalog("""
    CREATE TABLE t (a INT, b INT);
    INSERT INTO t VALUES (1, 2);
    CREATE VIEW v AS SELECT b FROM (SELECT a, b FROM t) s;
    ALTER TABLE t DROP a
    """)
  expect sql_of(database, "v") == "SELECT b FROM (SELECT b FROM t) s"
  expect answer(database, "SELECT * FROM v") == "2"
}

test "a new column is NULL, and no view sees it" {
  database = catalog(
    start + """
      CREATE TABLE u (c INT);
      CREATE VIEW x AS SELECT c FROM u WHERE EXISTS (SELECT * FROM t WHERE a = c);
      CREATE VIEW y AS SELECT * FROM t NATURAL JOIN u;
      ALTER TABLE t ADD COLUMN c INT
      """
  )
  expect answer(database, "SELECT * FROM t") == "1 2 -;3 4 -"
  expect sql_of(database, "v") == "SELECT a, b FROM t WHERE b > 2"
  expect sql_of(database, "x") == "SELECT u.c FROM u WHERE EXISTS (SELECT * FROM t WHERE a = u.c)"
  expect sql_of(database, "y") == "SELECT t.a, t.b, u.c FROM t JOIN u ON TRUE"
}

test "a view's readers follow its columns by name when it's replaced" {
  database = catalog(
    start + """
      CREATE VIEW copy AS SELECT * FROM v;
      CREATE VIEW later (n, m) AS SELECT 7, 8;
      CREATE OR REPLACE VIEW v AS SELECT n, b, a FROM t, later
      """
  )
  expect sql_of(database, "later") == "SELECT 7 AS n, 8 AS m"
  expect sql_of(database, "copy") == "SELECT a, b FROM v"
  expect answer(database, "SELECT * FROM copy") == "1 2;3 4"
}

test "a replacement can only leave out a column that nothing needs" {
  expect refusal_after("CREATE OR REPLACE VIEW v AS SELECT b FROM t")
    == "a column that's left out is still needed. This would\n  break w.a (value: v.a)"
  database = catalog(
    start + """
      CREATE OR REPLACE VIEW w AS SELECT count(*) FROM (SELECT * FROM v) s WHERE EXISTS (SELECT * FROM v);
      CREATE OR REPLACE VIEW v AS SELECT 1 AS z FROM t
      """
  )
  expect answer(database, "SELECT * FROM w") == "2"
}

test "a new type that a reader can't take is refused" {
  expect refusal_after(
    "CREATE VIEW x AS SELECT a + 1 AS n FROM w; CREATE OR REPLACE VIEW v AS SELECT 'x' AS a"
  ) == "x would break: + can't be applied to (text, integer)"
}

test "a reader that can't be rewritten is blamed, and not the replacement" {
  expect refusal_after("""
    CREATE VIEW x AS
      SELECT (SELECT sum(CASE WHEN EXISTS (SELECT v.b) THEN t.a END) FROM v) AS n FROM t;
    CREATE OR REPLACE VIEW v AS SELECT a FROM t
    """)
    == "x can't be rewritten to keep its meaning"
}

test "any change that a view can't follow is refused in that view's name" {
  // Spelled out, this key is nested too deeply.
  deep = "SELECT * FROM v {List.filled_by(110, at => "FULL JOIN w j{at} USING (a)").join(" ")}"

  // Without v.b, this sum would use no column of its own query.
  outer = "SELECT (SELECT sum(CASE WHEN EXISTS (SELECT v.b) THEN t.a END) FROM v) AS n FROM t"
  (query, change) = each(
    (deep, "ALTER VIEW v RENAME a TO c"),
    (deep, "ALTER VIEW x RENAME a TO c"),
    (deep, "ALTER VIEW x DROP b"),
    (deep, "CREATE OR REPLACE VIEW v AS SELECT b, a FROM t"),
    (outer, "ALTER VIEW v DROP b"),
    (outer, "CREATE OR REPLACE VIEW v AS SELECT a FROM t"),
  )
  expect refusal_after("CREATE VIEW x AS {query}; {change}").starts_with("x ")
}
