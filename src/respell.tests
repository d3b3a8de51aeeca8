import ./helpers { catalog }

// The query, after t.a is renamed to b, where the tables were t(a, k) and u(k, b).
fn after_rename(sql: Str) -> Text {
  before = catalog("CREATE TABLE t (a INT, k INT); CREATE TABLE u (k INT, b INT)").schema.headings
  after = catalog("CREATE TABLE t (b INT, k INT); CREATE TABLE u (k INT, b INT)").schema.headings
  goal = Goal { headings: after, relation: 1, name: "t" }
  respell(sql, resolve_text(sql, before), goal) else "no rewrite"
}

test "only what has to change is changed" {
  expect after_rename("select A -- kept\n from t where (a)>0")
    == "select b AS a -- kept\n from t where (b)>0"
  expect after_rename("SELECT k FROM t JOIN u USING (k)") == "SELECT k FROM t JOIN u USING (k)"
  expect after_rename("SELECT a AS b FROM t") == "SELECT b FROM t"
  expect after_rename("SELECT*FROM t") == "SELECT b AS a, k FROM t"
  expect after_rename("SELECT k FROM u WHERE k IN (SELECT a FROM t)")
    == "SELECT k FROM u WHERE k IN (SELECT b FROM t)"
}

test "a name that would be ambiguous is qualified" {
  expect after_rename("SELECT a, b FROM t, u") == "SELECT t.b AS a, u.b FROM t, u"
}

test "a subquery doesn't capture an outer name, or lose one" {
  expect after_rename("SELECT k FROM u WHERE EXISTS (SELECT 1 FROM t WHERE k = b)")
    == "SELECT k FROM u WHERE EXISTS (SELECT 1 FROM t WHERE k = u.b)"
  expect after_rename("SELECT k FROM t WHERE EXISTS (SELECT 1 FROM u WHERE k = a)")
    == "SELECT k FROM t WHERE EXISTS (SELECT 1 FROM u WHERE k = t.b)"
  expect after_rename("SELECT k FROM t WHERE EXISTS (SELECT 1 FROM u t WHERE t.k = a)")
    == "SELECT k FROM t WHERE EXISTS (SELECT 1 FROM u t_2 WHERE t_2.k = t.b)"
}

test "ORDER BY and GROUP BY keep their keys" {
  expect after_rename("SELECT k AS b FROM t ORDER BY a") == "SELECT k AS b FROM t ORDER BY t.b"
  expect after_rename("SELECT 0 AS b, count(*) FROM t GROUP BY b")
    == "SELECT 0 AS b, count(*) FROM t GROUP BY 1"
}

test "NATURAL and USING neither gain a key nor lose one" {
  expect after_rename("SELECT * FROM t NATURAL JOIN u")
    == "SELECT t.k, t.b AS a, u.b FROM t JOIN u ON t.k = u.k"
  expect after_rename("SELECT a FROM t FULL JOIN (SELECT b AS a FROM u) s USING (a)")
    == "SELECT COALESCE(t.b, s.a) AS a FROM t FULL JOIN (SELECT u.b AS a FROM u) s ON t.b = s.a"
}
