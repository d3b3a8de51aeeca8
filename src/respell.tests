import ./helpers { catalog }
import ./resolve { resolve_text }

// The query, after t.a is renamed to b, where the tables were t(a, k) and u(k, b).
fn after_rename(sql: Str) -> Text {
  before = catalog("CREATE TABLE t (a INT, k INT); CREATE TABLE u (k INT, b INT)").schema.headings
  after = catalog("CREATE TABLE t (b INT, k INT); CREATE TABLE u (k INT, b INT)").schema.headings
  was = resolve_text(sql, before)
  goal = Goal { headings: after, changed: ["t"], outputs: was.columns.map(column => column.name) }
  respell(sql, was, goal) else "no rewrite"
}

test "only what has to change is changed" {
  expect after_rename("select A -- kept\n from t where (a)>0")
    == "select b AS a -- kept\n from t where (b)>0"
  expect after_rename("SELECT k FROM t JOIN u USING (k)") == "SELECT k FROM t JOIN u USING (k)"
  expect after_rename("SELECT a AS b FROM t") == "SELECT b FROM t"
  expect after_rename("SELECT*FROM t") == "SELECT b AS a, k FROM t"
  expect after_rename("SELECT k FROM u WHERE k IN (SELECT a FROM t)")
    == "SELECT k FROM u WHERE k IN (SELECT b FROM t)"
}

test "outputs keep their names wherever those are used, or have to differ" {
  expect after_rename("WITH w AS (SELECT a, k AS b FROM t) SELECT 1")
    == "WITH w AS (SELECT b AS a, k AS b FROM t) SELECT 1"
  expect after_rename("SELECT (SELECT a FROM t UNION SELECT 1 ORDER BY a LIMIT 1)")
    == "SELECT (SELECT b AS a FROM t UNION SELECT 1 ORDER BY a LIMIT 1)"
}

test "a name that would be ambiguous is qualified" {
  expect after_rename("SELECT a, b FROM t, u") == "SELECT t.b AS a, u.b FROM t, u"
}

test "a subquery doesn't capture an outer name, or lose one" {
  expect after_rename("SELECT k FROM u WHERE EXISTS (SELECT 1 FROM t WHERE k = b)")
    == "SELECT k FROM u WHERE EXISTS (SELECT 1 FROM t WHERE k = u.b)"
  expect after_rename("SELECT k FROM t WHERE EXISTS (SELECT 1 FROM u WHERE k = a)")
    == "SELECT k FROM t WHERE EXISTS (SELECT 1 FROM u WHERE k = t.b)"
  expect after_rename("SELECT k FROM t WHERE EXISTS (SELECT 1 FROM u t WHERE t.k = a)")
    == "SELECT k FROM t WHERE EXISTS (SELECT 1 FROM u t_2 WHERE t_2.k = t.b)"
}

test "ORDER BY and GROUP BY keep their keys" {
  expect after_rename("SELECT k AS b FROM t ORDER BY a") == "SELECT k AS b FROM t ORDER BY t.b"
  expect after_rename("SELECT 0 AS b, count(*) FROM t GROUP BY b")
    == "SELECT 0 AS b, count(*) FROM t GROUP BY 1"
}

test "NATURAL and USING neither gain a key nor lose one" {
  expect after_rename("SELECT * FROM t NATURAL JOIN u")
    == "SELECT t.k, t.b AS a, u.b FROM t JOIN u ON t.k = u.k"
  expect after_rename("SELECT a FROM t FULL JOIN (SELECT b AS a FROM u) s USING (a)")
    == "SELECT COALESCE(t.b, s.a) AS a FROM t FULL JOIN (SELECT u.b AS a FROM u) s ON t.b = s.a"
}

test "without a cascade, a USING is spelled out even if both its sides are renamed" {
  expect after_rename("SELECT t.k FROM t JOIN t s USING (a)")
    == "SELECT t.k FROM t JOIN t s ON t.b = s.b"
}

test "a view can follow two tables that change at once" {
  before = catalog("CREATE TABLE t (a INT, k INT); CREATE TABLE u (k INT, b INT)").schema.headings
  after = catalog("CREATE TABLE t (c INT, k INT); CREATE TABLE u (k INT, c INT)").schema.headings
  sql = "SELECT a, b FROM t NATURAL JOIN u"
  goal = Goal { headings: after, changed: ["t", "u"], outputs: ["a", "b"] }
  expect respell(sql, resolve_text(sql, before), goal)
    == "SELECT t.c AS a, u.c AS b FROM t JOIN u ON t.k = u.k"
}

// The query, after t(a, k) is renamed to w.
fn after_table_rename(sql: Str) -> Text {
  before = catalog("CREATE TABLE t (a INT, k INT); CREATE TABLE u (k INT)").schema.headings
  after = catalog("CREATE TABLE w (a INT, k INT); CREATE TABLE u (k INT)").schema.headings
  was = resolve_text(sql, before)
  goal = Goal { headings: after, changed: ["w"], outputs: was.columns.map(column => column.name) }
  respell(sql, was, goal) else "no rewrite"
}

test after_table_rename {
  "SELECT t.*, t.a FROM t, t x"                    => "SELECT w.*, w.a FROM w, w x"
  "SELECT t.a FROM t, u w"                         => "SELECT t.a FROM w AS t, u w"
  "WITH w AS (SELECT 1 AS a) SELECT t.a FROM t, w" => "WITH w_2 AS (SELECT 1 AS a) SELECT t.a FROM w AS t, w_2 AS w"
}

// The query, with its first output named k.
fn with_output_named_k(sql: Str) -> Text {
  headings = catalog("CREATE TABLE t (a INT, k INT)").schema.headings
  was = resolve_text(sql, headings)
  var outputs = was.columns.map(column => column.name)
  outputs[0] = "k"
  respell(sql, was, Goal { headings, changed: [], outputs }) else "no rewrite"
}

test with_output_named_k {
  "SELECT a + 1 FROM t UNION SELECT a FROM t" => "SELECT a + 1 AS k FROM t UNION SELECT a FROM t"
  "SELECT a AS z FROM t ORDER BY z"           => "SELECT a AS k FROM t ORDER BY k"
  "SELECT a FROM t ORDER BY k"                => "SELECT a AS k FROM t ORDER BY t.k"
  "SELECT a AS z FROM t GROUP BY z"           => "SELECT a AS k FROM t GROUP BY 1"
  "SELECT * FROM (SELECT a FROM t) s"         => "SELECT a AS k FROM (SELECT a FROM t) s"
}
