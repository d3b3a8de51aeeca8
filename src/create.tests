import ./helpers { answer, catalog, refusal_of, table_t }
import ./script

fn sample(more: Str = "") -> Database {
  catalog("""
    CREATE TABLE a (x INT);
    INSERT INTO a VALUES (9), (10);
    CREATE VIEW p AS SELECT x, x + 1 AS w FROM a;
    CREATE VIEW q AS SELECT w FROM p;
    {more}
    """)
}

// What a script reports, or else where it's refused and why.
fn applied(edit database: Database, sql: Str) -> Text {
  script.run(edit database, sql).join("\n") catch Refusal(problem) {
    "{sql[problem.at else 0..].first_bytes(24)}: {problem.message}"
  }
}

fn applied_to_sample(sql: Str, more: Str = "") -> Text {
  var database = sample(more)
  applied(edit database, sql)
}

fn in_each_order(take statements: List<Text>) -> Text {
  var sql = ""
  while not statements.is_empty() { sql += statements.remove(each(0..statements.size)) + ";" }
  sql
}

test "views can be defined in any order" {
  database = catalog("""
    CREATE VIEW top AS SELECT * FROM middle, side;
    CREATE VIEW middle AS SELECT a FROM t;
    CREATE TABLE t (a INT);
    CREATE VIEW side AS SELECT max(a) FROM middle;
    INSERT INTO t VALUES (4)
    """)
  expect answer(database, "SELECT * FROM top") == "4 4"
}

test "a view doesn't overtake the replacement that it reads" {
  database = catalog(
    table_t + """
      CREATE VIEW v AS SELECT a FROM t;
      CREATE OR REPLACE VIEW v AS SELECT a, b FROM later;
      CREATE VIEW w AS SELECT * FROM v;
      CREATE VIEW later AS SELECT * FROM t
      """
  )
  expect answer(database, "SELECT * FROM w") == "1 2;3 -;0 6"
}

test "in any order of a run, a view sees each replacement" {
  var unwritten: List<Text> = [
    "CREATE OR REPLACE VIEW v AS SELECT a, b, c FROM t, g, h LIMIT 1;",
    "CREATE OR REPLACE VIEW w AS SELECT v.* FROM h, v;",
    "CREATE VIEW g AS SELECT 3 AS c {each("", "FROM h")};",
    "CREATE VIEW h AS SELECT 4 AS d;",
  ]
  var sql = ""
  while not unwritten.is_empty() { sql += unwritten.remove(each(0..unwritten.size)) }
  before = "CREATE VIEW v AS SELECT a FROM t; {each("", "CREATE VIEW w AS SELECT a FROM v;")}"
  var database = catalog(table_t + before)
  _ = script.run(edit database, sql)
  expect answer(database, "SELECT * FROM w") == "1 2 3"
}

test "a view that never resolves is refused, for its real reason" {
  expect refusal_of("CREATE VIEW a AS SELECT * FROM b; CREATE VIEW b AS SELECT * FROM typo")
    == "there's no table or view called typo"
  expect refusal_of("CREATE VIEW a AS SELECT * FROM b; CREATE VIEW b AS SELECT * FROM a")
    == "a is built on views that depend on each other"
  expect refusal_of(
    "CREATE VIEW a AS SELECT * FROM t; CREATE OR REPLACE VIEW a AS SELECT 1; " + table_t
  ) == "there's no table or view called t"
}

test "a view and its reader are replaced together, in any order" {
  var database = sample()
  sql = in_each_order([
    "CREATE VIEW n AS SELECT * FROM q",
    "CREATE OR REPLACE VIEW q AS SELECT v AS w, x FROM p",
    "CREATE OR REPLACE VIEW p AS SELECT x, x + 2 AS v FROM a",
  ])
  expect applied(edit database, sql) == """
    replace view p
      may change q.w (value: p.v)
      may change rows of q (source: rows of p)
      rewrite p
        - SELECT x, x + 1 AS w FROM a
        + SELECT x, x + 2 AS v FROM a
    replace view q
      rewrite q
        - SELECT w FROM p
        + SELECT v AS w, x FROM p
    create view n
    """
  expect answer(database, "SELECT * FROM n") == "11 9;12 10"
}

test "a view and its reader can change places" {
  var database = sample()
  _ = applied(edit database, in_each_order([
    "CREATE OR REPLACE VIEW p (y) AS SELECT * FROM q",
    "CREATE OR REPLACE VIEW q AS SELECT -x AS z FROM a",
  ]))
  expect answer(database, "SELECT y FROM p") == "-9;-10"
}

test "a new type reaches a view in the run through one outside it" {
  var database = sample("CREATE VIEW r AS SELECT w + 1 AS n FROM q")
  _ = applied(edit database, in_each_order([
    "CREATE OR REPLACE VIEW p AS SELECT 'hi' AS w",
    "CREATE OR REPLACE VIEW r AS SELECT upper(w) AS n FROM q",
  ]))
  expect answer(database, "SELECT * FROM r") == "HI"
}

test "a * in the run gets the new columns even if its text is the same, and one outside doesn't" {
  var database = sample("CREATE VIEW r AS SELECT * FROM p; CREATE VIEW s AS SELECT * FROM r")
  report = applied(edit database, in_each_order([
    "CREATE OR REPLACE VIEW p AS SELECT 1 AS v, 2 AS w, 3 AS x",
    "CREATE OR REPLACE VIEW q AS SELECT w FROM p",
    "CREATE OR REPLACE VIEW r AS SELECT * FROM p",
  ]))
  expect answer(database, "SELECT * FROM r") == "1 2 3"
  expect answer(database, "SELECT * FROM s") == "3 2"
  expect report.starts_with("replace view p\n") and report.contains("keep view q as it is")
  expect report.contains("replace view r\n  may change s.x (value: r.x)")
}

test "a * in the run loses a column that's gone" {
  var database = sample("CREATE VIEW r AS SELECT * FROM p")
  _ = applied(edit database, in_each_order([
    "CREATE OR REPLACE VIEW p AS SELECT 2 AS w",
    "CREATE OR REPLACE VIEW r AS SELECT * FROM p",
  ]))
  expect answer(database, "SELECT * FROM r") == "2"
}

test "a reader of two replacements is rewritten under each" {
  report = applied_to_sample(
    "CREATE OR REPLACE VIEW p AS SELECT 1 x, 2 w, 3 v; CREATE OR REPLACE VIEW r AS SELECT 1 y, 2 v",
    "CREATE VIEW r AS SELECT 1 y; CREATE VIEW s AS SELECT p.*, r.* FROM p, r",
  )
  expect report.contains("+ SELECT p.x, p.w, r.* FROM p, r\nreplace view r")
  expect report.ends_with("- SELECT p.x, p.w, r.* FROM p, r\n    + SELECT p.x, p.w, r.y FROM p, r")
}

test "an end state that's wrong is refused, at the statement that's to blame" {
  (statement, refusal) = each(
    (
      "p AS SELECT 1 AS x",
      "CREATE OR REPLACE VIEW p: a column that's left out is still needed. This would\n  break q.w (value: p.w)\n  break s.n (value: q.w)",
    ),
    ("p AS SELECT 1 AS w", "x AS y, 2 AS more FROM p: there's no column called x"),
    (
      "p AS SELECT 1 AS x, 'a' AS w",
      "CREATE OR REPLACE VIEW p: s would break: + can't be applied to (text, integer)",
    ),
    ("p AS SELECT 1 AS x, w FROM q", "CREATE OR REPLACE VIEW p: p would depend on itself"),
  )
  sql = in_each_order([
    "CREATE OR REPLACE VIEW {statement}",
    "CREATE OR REPLACE VIEW r AS SELECT x AS y, 2 AS more FROM p",
  ])
  expect applied_to_sample(
    sql,
    "CREATE VIEW r AS SELECT 1 y; CREATE VIEW s AS SELECT w + y AS n FROM q, r",
  ) == refusal
}

test "a second definition of a name, or any other statement, begins a new run" {
  var database = sample()
  _ = applied(edit database, """
    CREATE VIEW n AS SELECT * FROM q;
    {each("CREATE OR REPLACE VIEW q AS SELECT 1 AS w", "DELETE FROM a")};
    CREATE OR REPLACE VIEW q AS SELECT 2 AS w, 3 AS v;
    CREATE VIEW m AS SELECT * FROM q
    """)
  expect answer(database, "SELECT * FROM n") == "2" and answer(database, "SELECT * FROM m") == "2 3"
}

test "what may change is listed in the catalog's old order" {
  report = applied_to_sample(
    "CREATE OR REPLACE VIEW p AS SELECT 1 x, 2 w; CREATE OR REPLACE VIEW q AS SELECT -w AS w FROM p",
    "CREATE VIEW r AS SELECT x FROM p",
  )
  expect report.contains("rows of q (source: rows of p)\n  may change r.x")
}
