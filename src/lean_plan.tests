import ./helpers { answer, catalog }
import ./refusal { Refusal }

const start = """
  CREATE TABLE t (a INT, b INT);
  CREATE TABLE u (c INT, d INT);
  INSERT INTO t VALUES (0, 2), (1, 3);
  CREATE VIEW v AS SELECT 10 / a AS x, b FROM t;
  """

fn answer_or_failure(sql: Str) -> Text {
  answer(catalog(start), sql) catch Refusal(problem) { problem.message }
}

test "a value that nothing reads can't make a query fail" {
  expect answer_or_failure("SELECT b FROM (SELECT 10 / a AS x, b FROM t) s") == "2;3"
  expect answer_or_failure("SELECT b FROM (SELECT (SELECT a FROM t) AS x, b FROM t) s") == "2;3"
  expect answer_or_failure("SELECT b FROM v ORDER BY b DESC") == "3;2"
  expect answer_or_failure("SELECT count(*) FROM (SELECT x FROM v UNION ALL SELECT x FROM v) s")
    == "4"
  expect answer_or_failure("SELECT EXISTS (SELECT sum(x) FROM v)") == "true"
  expect answer_or_failure("WITH w AS (SELECT 1 AS n FROM v WHERE x > 0) SELECT 7") == "7"
}

test "a value that's shown, or that decides rows, still fails" {
  sql = each(
    "SELECT x FROM v",
    "SELECT b FROM v WHERE x > 0",
    "SELECT b FROM (SELECT * FROM v ORDER BY x) s",
    "SELECT b FROM (SELECT DISTINCT * FROM v) s",
    "SELECT b FROM (SELECT * FROM t EXCEPT SELECT * FROM v) s",
  )
  expect answer_or_failure(sql) == "in v: division by zero"
}

test "removing a column that nothing reads doesn't change when a condition is tested" {
  view = "CREATE VIEW w AS SELECT b FROM t, u WHERE EXISTS (SELECT d WHERE 1 / a = 1);"
  database = catalog(start + view + each("", "ALTER TABLE u DROP d"))
  expect answer(database, "SELECT * FROM w") fails Refusal { message: "in w: division by zero", .. }
}
