import ./helpers { catalog }
import ./resolve { resolve_text }

// The query, once t.a is gone from t(a, k) and u(k, b).
fn without_a(sql: Str) -> Text {
  headings = catalog("CREATE TABLE t (a INT, k INT); CREATE TABLE u (k INT, b INT)").schema.headings
  cut(sql, resolve_text(sql, headings), Set.of([Part { relation: 1, column: 0 }]), Set())
}

test "an output goes, with its comma and its line" {
  expect without_a("SELECT a, k, a + 1 AS z FROM t") == "SELECT k FROM t"
  expect without_a("SELECT\n  a, -- one\n  k, -- two\n  -a -- three\nFROM t")
    == "SELECT\n  k -- two\nFROM t"
  expect without_a("SELECT max(a), k, count(*) FROM t GROUP BY 2 ORDER BY 3")
    == "SELECT k, count(*) FROM t GROUP BY 1 ORDER BY 2"
  expect without_a("SELECT * FROM (SELECT * FROM t) s") == "SELECT * FROM (SELECT * FROM t) s"
}

test "the other side of a UNION ALL loses the same position" {
  expect without_a("SELECT * FROM t UNION ALL SELECT * FROM u")
    == "SELECT * FROM t UNION ALL SELECT u.b FROM u"
  expect without_a("SELECT a, k FROM t UNION ALL SELECT DISTINCT k, b FROM u")
    == "SELECT k FROM t UNION ALL SELECT b FROM (SELECT DISTINCT k, b FROM u) AS kept"
}

test "a side that has to stay whole may repeat a name" {
  expect without_a("SELECT a, k FROM t UNION ALL SELECT DISTINCT k, k FROM u")
    == "SELECT k FROM t UNION ALL SELECT column_2 FROM (SELECT NULL AS column_1, NULL AS column_2 "
      + "WHERE FALSE UNION ALL (SELECT DISTINCT k, k FROM u)) AS kept"
}

test "a select that loses its outputs keeps its rows" {
  expect without_a("SELECT 1 AS one, sum(a) FROM t") == "SELECT 1 AS one FROM t GROUP BY ()"
  expect without_a("SELECT * FROM u, (SELECT a FROM t) s")
    == "SELECT u.k, u.b FROM u, (SELECT NULL AS a FROM t) s"
  expect without_a("SELECT k FROM u WHERE EXISTS (SELECT a FROM t)")
    == "SELECT k FROM u WHERE EXISTS (SELECT NULL AS a FROM t)"
}

test "a table's own * isn't spelled out for a placeholder beside it" {
  expect without_a("SELECT t.* FROM t, (SELECT a FROM t) s")
    == "SELECT t.* FROM t, (SELECT NULL AS a FROM t) s"
}

test "a WITH that only a lost output read goes too" {
  expect without_a(
    "WITH w AS (SELECT k FROM t WHERE a > 0) SELECT b, (SELECT max(k) FROM w) FROM u"
  ) == "SELECT b FROM u"
}

test "a side that has to stay whole gets the alias that a subquery in FROM needs" {
  expect without_a("SELECT a, k FROM t UNION ALL SELECT DISTINCT k, CAST(b AS INT) FROM u")
    == `SELECT k FROM t UNION ALL SELECT "?column?" FROM `
      + `(SELECT DISTINCT k, CAST(b AS INT) AS "?column?" FROM u) AS kept`
}

// What's left of a subquery, where ? is a WITH that names t.a and that nothing reads.
fn without_with(subquery: Str) -> Text {
  without_a("SELECT {subquery.replace("?", "WITH w AS (SELECT k FROM t WHERE a > 0)")}")
    .trim_prefix("SELECT ")
}

test without_with {
  "1 IN (? ((SELECT 1)))"                      => "1 IN (SELECT 1)"
  "1 IN (? (? (SELECT 1 UNION (SELECT 2))))"   => "1 IN (SELECT 1 UNION (SELECT 2))"
  "1 IN (? (WITH v AS (SELECT 1) (SELECT 1)))" => "1 IN (WITH v AS (SELECT 1) (SELECT 1))"
  "1 IN (? (SELECT 1) UNION SELECT 2)"         => "1 IN (WITH w AS (SELECT NULL) (SELECT 1) UNION SELECT 2)"
  "(? (SELECT 1) LIMIT 1)"                     => "(WITH w AS (SELECT NULL) (SELECT 1) LIMIT 1)"
  "(? (SELECT 1))"                             => "((SELECT 1))"
  "EXISTS (? (SELECT 1) LIMIT 1)"              => "EXISTS ((SELECT 1) LIMIT 1)"
}
