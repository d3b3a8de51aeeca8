import ./helpers { answer, catalog, refusal_of }
import ./parse_query { parse }

const start = "CREATE TABLE t (a INT, b INT); INSERT INTO t VALUES (1, 2), (3, NULL), (0, 6);"

fn rows_after(sql: Str) -> Text { answer(catalog(start + sql), "SELECT * FROM t") }

test rows_after {
  "INSERT INTO t (b) VALUES (1 + 1)"                    => "1 2;3 -;0 6;- 2"
  "INSERT INTO t (b, a) SELECT max(a), count(*) FROM t" => "1 2;3 -;0 6;3 3"
  "UPDATE t SET a = b, b = a WHERE b > 0"               => "2 1;3 -;6 0"
  "UPDATE t SET b = 6 / a WHERE a <> 0"                 => "1 6;3 2;0 6"
  "DELETE FROM t WHERE b < 5"                           => "3 -;0 6"
  "DELETE FROM t"                                       => ""
  "CREATE MATERIALIZED VIEW v AS SELECT max(a) FROM t; DELETE FROM t WHERE a IN (SELECT * FROM v)" => "1 2;0 6"
}

test "a condition that's NULL guards a division in UPDATE and DELETE" {
  unknown = "INSERT INTO t VALUES (0, NULL);"
  expect rows_after(unknown + "DELETE FROM t WHERE b < 5 AND 6 / a > 1") == "3 -;0 6;0 -"
  expect rows_after(unknown + "UPDATE t SET b = 9 WHERE b < 5 AND 6 / a > 1") == "1 9;3 -;0 6;0 -"
}

test "a guard picks the same rows wherever its condition is written" {
  // Only the first two rows pass the guard, and each risky test fails on the others.
  table = """
    CREATE TABLE g (id INT, ok BOOL, n INT, s TEXT);
    INSERT INTO g VALUES (1, TRUE, 1, '1'), (2, TRUE, 2, '2'), (3, FALSE, 0, 'x'), (4, NULL, 0, 'x');
    """
  risky = each("1 / n = 1", "CAST(s AS INT) = 1", "(SELECT x.id FROM g x WHERE x.n = g.n) = 1")
  guarded = each("ok AND {risky}", "NOT (NOT ok OR NOT {risky})")
  condition = each(guarded, "({guarded}) OR id = 9", "id > 0 AND (id = 9 OR ({guarded}))")
  (change, query) = each(
    ("", "SELECT id FROM g WHERE {condition}"),
    ("", "SELECT id FROM (SELECT 1) one JOIN g ON {condition}"),
    ("", "SELECT id FROM g GROUP BY id, ok, n, s HAVING {condition}"),
    ("", "SELECT sum(CASE WHEN {condition} THEN id END) FROM g"),
    ("UPDATE g SET s = 'hit' WHERE {condition}", "SELECT id FROM g WHERE s = 'hit'"),
    ("DELETE FROM g WHERE {condition}", "SELECT 10 - sum(id) FROM g"),
  )
  expect answer(catalog(table + change), query) == "1"
}

fn refusal_after(sql: Str) -> Text { refusal_of(start + sql) }

test refusal_after {
  "INSERT INTO t VALUES (1)"                        => "expected 2 values, not 1"
  "INSERT INTO t (a, a) VALUES (1, 2)"              => "a is listed twice"
  "UPDATE t SET a = 'x'"                            => "a is integer, not text"
  "UPDATE t SET c = 1"                              => "t has no column called c"
  "DELETE FROM t WHERE a"                           => "a condition has to be boolean, not integer"
  "UPDATE t SET a = 1 WHERE a"                      => "a condition has to be boolean, not integer"
  "DELETE FROM t WHERE count(*) > 0"                => "an aggregate isn't allowed here"
  "CREATE TABLE u (a INT, a INT)"                   => "more than one column is called a"
  "CREATE VIEW v AS SELECT a FROM t; DELETE FROM v" => "v is a view, and only tables hold rows"
}

test "a mistake in a view is found in the script" {
  sql = start + "CREATE VIEW v AS SELECT nope FROM t"
  place = (catalog(sql).schema.relations.size) catch Refusal(problem) { problem.at else 0 }
  expect sql[place..] == "nope FROM t"
}

// Queries that PostgreSQL reads another way, with a ^ at the fault, and the way to write each.
const misleading: List<(Text, Text)> = [
  ("SELECT 1 FROM t, t u ^RIGHT JOIN t v ON TRUE", "CROSS JOIN"),
  ("SELECT 1 FROM t, t u LEFT JOIN t v ON TRUE ^FULL OUTER JOIN t w ON TRUE", "CROSS JOIN"),
  ("SELECT 1 FROM t, t u CROSS JOIN t v ^NATURAL RIGHT JOIN (SELECT 1 AS z) w", "CROSS JOIN"),
  ("SELECT a ^ISNULL FROM t", "IS NULL"),
  ("SELECT a + 1 ^notNull FROM t", "IS NOT NULL"),
  ("SELECT a FROM t ^isnull", "AS isnull"),
  ("SELECT CAST(a AS INT) FROM t ORDER BY b, ^A DESC", "alias"),
  ("SELECT (CAST(CAST(t.a AS TEXT) AS INT)) FROM t ORDER BY ^(a)", "alias"),
  ("(SELECT a, CAST(a AS BOOL) FROM t) UNION SELECT 1, TRUE ORDER BY ^a", "alias"),
  ("SELECT CASE WHEN b > 2 THEN 0 ELSE a END FROM t ORDER BY ^a", "Give the CASE an alias"),
  ("SELECT CASE b WHEN 2 THEN 0 ELSE CAST(t.a AS INT) END FROM t ORDER BY ^a", "alias"),
  ("SELECT (SELECT a FROM t u LIMIT 1) FROM t ORDER BY ^a", "Give the subquery an alias"),
  ("SELECT (SELECT -b AS a UNION SELECT 1 LIMIT 1) FROM t ORDER BY ^a", "alias"),
  (
    "SELECT CAST((SELECT CASE b WHEN 2 THEN 0 ELSE (SELECT a) END) AS INT) FROM t ORDER BY ^a",
    "CAST",
  ),
  ("SELECT CAST(count(*) AS TEXT) FROM t ORDER BY ^count", "Give the CAST an alias"),
  ("SELECT 1 FROM (SELECT a, ^(CAST(b AS TEXT)) FROM t) s", "this CAST"),
  ("WITH p AS (SELECT a, ^CASE a WHEN 1 THEN b END FROM t) SELECT 1", "this CASE"),
  ("SELECT 1 FROM t JOIN ((SELECT ^(SELECT 1 AS a)) UNION SELECT 2) s ON TRUE", "this subquery"),
  ("SELECT a FROM t WHERE a IN (^(SELECT b FROM t))", "or = (SELECT ...)"),
  ("SELECT a NOT IN ( ^(((SELECT 1)))) AS n FROM t", "Write NOT IN (SELECT ...)"),
  ("SELECT a FROM t ^-- big ones\rWHERE a > 1\n", "line feed"),
  ("SELECT a FROM t ^--\r\r WHERE (a > 1\r\n)", "line feed"),
]

test "what PostgreSQL reads another way is refused wherever a query can go" {
  (query, advice) = misleading[each(0..misleading.size)]
  nested = each(
    query,
    "SELECT 1 WHERE EXISTS ({query})",
    "SELECT 1 FROM ({query}) s",
    "WITH unread AS ({query}) SELECT 1",
  )
  sql = start + each(
    "CREATE VIEW x AS {nested}",
    "CREATE VIEW x AS SELECT 1; CREATE OR REPLACE MATERIALIZED VIEW x (n) AS {nested}",
    "INSERT INTO t (a) {nested}",
    "UPDATE t SET a = (SELECT 1 FROM ({nested}) s)",
    "DELETE FROM t WHERE EXISTS ({nested})",
  )
  (place, message) = (
    catalog(sql.replace("^", "")).schema.relations.size,
    "it's accepted",
  ) catch Refusal(problem) {
    (problem.at else 0, problem.message)
  }

  expect message.contains(advice) and place == sql.find('^')
}

fn rows_of(query: Str) -> Text {
  _ = parse(query, is_strict: true)
  answer(catalog(start), query)
}

test "what only looks like that is accepted" {
  count = "SELECT count(*) FROM t"
  expect rows_of("{count} CROSS JOIN t u RIGHT JOIN t v ON FALSE") == "3"
  expect rows_of("{count}, (SELECT 1 FROM t u RIGHT JOIN t v ON FALSE) s") == "9"
  expect rows_of("{count} FULL JOIN t u ON FALSE, t v LEFT JOIN t w ON FALSE") == "18"
  expect rows_of(`SELECT a AS isnull, b "notnull" FROM t AS notnull WHERE notnull.a = 1`) == "1 2"
  expect rows_of("SELECT CAST(a AS BOOL) FROM t ORDER BY {each("t.a", "1", "a + 0")}")
    == "false;true;true"
  expect rows_of("SELECT CAST(a AS TEXT) s, CAST(b AS TEXT) FROM t ORDER BY a") == "0 6;1 2;3 -"
  expect rows_of("SELECT a FROM t UNION SELECT CAST(a AS INT) FROM t ORDER BY a") == "0;1;3"
  expect rows_of("{count} {each("-- x\r\n", "-- x\r\r\n", "/* x\ry */", "\r")}WHERE a > 1 -- y\r")
    == "1"
  expect rows_of("SELECT length('--\rx')") == "4"
}

test "ORDER BY a is accepted beside a CASE or a subquery that PostgreSQL wouldn't call a" {
  (output, rows) = each(
    ("CASE WHEN b > 0 THEN a END", "0;1;-"),
    ("CASE a WHEN 0 THEN a ELSE b END", "0;2;-"),
    ("CASE WHEN b > 2 THEN 9 ELSE -a END", "9;-1;-3"),
    ("CASE WHEN b > 2 THEN 9 ELSE a END AS c", "9;1;3"),
    ("(SELECT a AS c)", "0;1;3"),
    ("(SELECT b UNION ALL SELECT a LIMIT 1)", "6;2;-"),
    ("1 IN (SELECT a)", "false;true;false"),
    ("EXISTS (SELECT a WHERE b > 2)", "true;false;false"),
  )
  expect rows_of("SELECT {output} FROM t ORDER BY a") == rows
}

test "ORDER BY a sorts by the column beside a subquery whose * is called a" {
  expect rows_of("SELECT (SELECT * FROM (SELECT -t.a AS a) s) FROM t ORDER BY a") == "0;-1;-3"
}

test "views can be defined in any order" {
  database = catalog("""
    CREATE VIEW top AS SELECT * FROM middle, side;
    CREATE VIEW middle AS SELECT a FROM t;
    CREATE TABLE t (a INT);
    CREATE VIEW side AS SELECT max(a) FROM middle;
    INSERT INTO t VALUES (4)
    """)
  expect answer(database, "SELECT * FROM top") == "4 4"
}

test "a view doesn't overtake the replacement that it reads" {
  database = catalog(
    start + """
      CREATE VIEW v AS SELECT a FROM t;
      CREATE OR REPLACE VIEW v AS SELECT a, b FROM later;
      CREATE VIEW w AS SELECT * FROM v;
      CREATE VIEW later AS SELECT * FROM t
      """
  )
  expect answer(database, "SELECT * FROM w") == "1 2;3 -;0 6"
}

test "in any order of a run, a view sees each replacement" {
  var unwritten: List<Text> = [
    "CREATE OR REPLACE VIEW v AS SELECT a, b, c FROM t, g, h LIMIT 1;",
    "CREATE OR REPLACE VIEW w AS SELECT v.* FROM h, v;",
    "CREATE VIEW g AS SELECT 3 AS c {each("", "FROM h")};",
    "CREATE VIEW h AS SELECT 4 AS d;",
  ]
  var sql = ""
  while not unwritten.is_empty() { sql += unwritten.remove(each(0..unwritten.size)) }
  before = "CREATE VIEW v AS SELECT a FROM t; {each("", "CREATE VIEW w AS SELECT a FROM v;")}"
  var database = catalog(start + before)
  _ = run(edit database, sql)
  expect answer(database, "SELECT * FROM w") == "1 2 3"
}

test "a view that never resolves is refused, for its real reason" {
  expect refusal_of("CREATE VIEW a AS SELECT * FROM b; CREATE VIEW b AS SELECT * FROM typo")
    == "there's no table or view called typo"
  expect refusal_of("CREATE VIEW a AS SELECT * FROM b; CREATE VIEW b AS SELECT * FROM a")
    == "a is built on views that depend on each other"
  expect refusal_of(
    "CREATE VIEW a AS SELECT * FROM t; CREATE OR REPLACE VIEW a AS SELECT 1; " + start
  ) == "there's no table or view called t"
}
