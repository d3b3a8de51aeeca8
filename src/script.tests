import ./helpers { answer, catalog, place_of_refusal, refusal_of, table_t }

fn rows_after(sql: Str) -> Text { answer(catalog(table_t + sql), "SELECT * FROM t") }

test rows_after {
  "INSERT INTO t (b) VALUES (1 + 1)"                    => "1 2;3 -;0 6;- 2"
  "INSERT INTO t (b, a) SELECT max(a), count(*) FROM t" => "1 2;3 -;0 6;3 3"
  "UPDATE t SET a = b, b = a WHERE b > 0"               => "2 1;3 -;6 0"
  "UPDATE t SET b = 6 / a WHERE a <> 0"                 => "1 6;3 2;0 6"
  "DELETE FROM t WHERE b < 5"                           => "3 -;0 6"
  "DELETE FROM t"                                       => ""
  "CREATE MATERIALIZED VIEW v AS SELECT max(a) FROM t; DELETE FROM t WHERE a IN (SELECT * FROM v)" => "1 2;0 6"
}

test "a condition that's NULL guards a division in UPDATE and DELETE" {
  unknown = "INSERT INTO t VALUES (0, NULL);"
  expect rows_after(unknown + "DELETE FROM t WHERE b < 5 AND 6 / a > 1") == "3 -;0 6;0 -"
  expect rows_after(unknown + "UPDATE t SET b = 9 WHERE b < 5 AND 6 / a > 1") == "1 9;3 -;0 6;0 -"
}

test "a guard picks the same rows wherever its condition is written" {
  // Only the first two rows pass the guard, and each risky test fails on the others.
  table = """
    CREATE TABLE g (id INT, ok BOOL, n INT, s TEXT);
    INSERT INTO g VALUES (1, TRUE, 1, '1'), (2, TRUE, 2, '2'), (3, FALSE, 0, 'x'), (4, NULL, 0, 'x');
    """
  risky = each("1 / n = 1", "CAST(s AS INT) = 1", "(SELECT x.id FROM g x WHERE x.n = g.n) = 1")
  guarded = each("ok AND {risky}", "NOT (NOT ok OR NOT {risky})")
  condition = each(guarded, "({guarded}) OR id = 9", "id > 0 AND (id = 9 OR ({guarded}))")
  (change, query) = each(
    ("", "SELECT id FROM g WHERE {condition}"),
    ("", "SELECT id FROM (SELECT 1) one JOIN g ON {condition}"),
    ("", "SELECT id FROM g GROUP BY id, ok, n, s HAVING {condition}"),
    ("", "SELECT sum(CASE WHEN {condition} THEN id END) FROM g"),
    ("UPDATE g SET s = 'hit' WHERE {condition}", "SELECT id FROM g WHERE s = 'hit'"),
    ("DELETE FROM g WHERE {condition}", "SELECT 10 - sum(id) FROM g"),
  )
  expect answer(catalog(table + change), query) == "1"
}

fn refusal_after(sql: Str) -> Text { refusal_of(table_t + sql) }

test refusal_after {
  "INSERT INTO t VALUES (1)"                        => "expected 2 values, not 1"
  "INSERT INTO t (a, a) VALUES (1, 2)"              => "a is listed twice"
  "UPDATE t SET a = 'x'"                            => "a is integer, not text"
  "UPDATE t SET c = 1"                              => "t has no column called c"
  "DELETE FROM t WHERE a"                           => "a condition has to be boolean, not integer"
  "UPDATE t SET a = 1 WHERE a"                      => "a condition has to be boolean, not integer"
  "DELETE FROM t WHERE count(*) > 0"                => "an aggregate isn't allowed here"
  "CREATE TABLE u (a INT, a INT)"                   => "more than one column is called a"
  "CREATE VIEW v AS SELECT a FROM t; DELETE FROM v" => "v is a view, and only tables hold rows"
}

test "a mistake in a view is found in the script" {
  sql = table_t + "CREATE VIEW v AS SELECT nope FROM t"
  expect sql[place_of_refusal(sql)..] == "nope FROM t"
}
