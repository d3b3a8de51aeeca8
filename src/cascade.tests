import ./helpers { catalog }

// Each test renames t.a to b. v passes it on, u has an a of its own, and w has a b.
const start = """
  CREATE TABLE t (a INT, k INT);
  CREATE TABLE u (a INT, j INT);
  CREATE TABLE w (b INT, k INT);
  CREATE VIEW v AS SELECT a, k AS n FROM t;
  """

// The tables and views that have a column renamed, once there are these views too.
fn reached(views: Str) -> Text {
  schema = catalog(start + views).schema
  cascade = Cascade(schema, schema.named("t").id(), 0, "b")
  cascade.columns.map((id, _) => schema.get(id).label()).join(" ")
}

fn follows(query: Str) -> Bool { reached("CREATE VIEW x AS {query}") == "t v x" }

test "a column that's just passed on follows" {
  expect follows(
    each(
      "SELECT k, a FROM t",
      "SELECT (v.a) AS a FROM v",
      "SELECT DISTINCT * FROM v ORDER BY n LIMIT 1",
      "SELECT a, count(*) FROM t GROUP BY a",
      "WITH p AS (SELECT v.* FROM u, v) SELECT * FROM (SELECT n, a FROM p) s",
      "SELECT a FROM (SELECT a, k AS b FROM t) s",
    )
  )
}

test "one that's computed, comes from elsewhere or has had another name doesn't" {
  expect not follows(
    each(
      "SELECT sum(a) AS a FROM t",
      "SELECT CAST(a AS INT) AS a FROM t",
      "SELECT (SELECT a) AS a FROM t",
      "SELECT k AS a FROM t WHERE a > 0",
      "SELECT u.a FROM t, u",
      "WITH t AS (SELECT a FROM u) SELECT t.a FROM t, v",
      "SELECT a AS c FROM t",
      "SELECT c AS a FROM (SELECT a AS c FROM t) s",
    )
  )
}

test "the first side of a set operation decides" {
  operation = each("UNION", "UNION ALL", "INTERSECT", "EXCEPT")
  expect follows("SELECT a FROM t {operation} SELECT b FROM w")
  expect not follows("SELECT a FROM u {operation} SELECT a FROM t")
}

test "a merged column passes on the left side, the right in a RIGHT join, and none in a FULL one" {
  (kind, side) = each(("INNER", "left"), ("LEFT", "left"), ("RIGHT", "right"), ("FULL", "neither"))
  item = each("a", "*")
  expect follows("SELECT {item} FROM t {kind} JOIN u USING (a)") == (side == "left")
  expect follows("SELECT {item} FROM u NATURAL {kind} JOIN t") == (side == "right")
  expect follows("SELECT {item} FROM t {kind} JOIN v USING (a)") == (side != "neither")
  expect follows("SELECT t.a FROM u {kind} JOIN t USING (a)")
}

test "a view that has the new name stops it, for the views above too" {
  expect reached("""
    CREATE VIEW taken AS SELECT a, k AS b FROM t;
    CREATE VIEW above AS SELECT a FROM taken;
    CREATE VIEW around AS SELECT v.a FROM taken, v
    """)
    == "t v around"
}

// A view's query after the rename.
fn rewritten(query: Str) -> Text {
  database = catalog(start + "CREATE VIEW x AS {query}; ALTER TABLE t RENAME a TO b CASCADE")
  database.schema.named("x").sql() else panic("it's a view")
}

// Here # stands for the name, before and after.
fn expect_just_renamed(query: Str) {
  expect rewritten(query.replace("#", "a")) == query.replace("#", "b")
}

test "where the name is just passed on, nothing else in the text changes" {
  expect_just_renamed(
    each(
      "select # -- a stays\n  from v /* a */ where (v.#)>0 order by #",
      "SELECT t.* FROM t JOIN w USING (k) JOIN v ON t.# = v.#",
      "WITH p AS (SELECT * FROM t) SELECT s.* FROM (SELECT p.# FROM p) s",
      "WITH p AS (SELECT * FROM t) SELECT sum(#) AS a FROM p",
      "WITH unread AS (SELECT # FROM t) SELECT 1 AS n",
      "SELECT # FROM (SELECT # FROM t UNION SELECT a FROM u ORDER BY #) s GROUP BY #",
      "SELECT a FROM u UNION SELECT # FROM t GROUP BY 1",
      "SELECT (SELECT max(#) FROM (SELECT t.#) s) AS a FROM t",
    )
  )
}

test "an alias that repeats the name goes, unless a comment would go with it" {
  expect rewritten("SELECT a AS a FROM (SELECT t.a a FROM t) s")
    == "SELECT b FROM (SELECT t.b FROM t) s"
  expect rewritten("SELECT a /* net */ AS a FROM t") == "SELECT b /* net */ AS b FROM t"
}

test "a select that has the new name keeps the old one, and the view can still follow" {
  expect rewritten("SELECT *, 1 AS b FROM (SELECT * FROM t) s")
    == "SELECT b AS a, k, 1 AS b FROM (SELECT * FROM t) s"

  before = "WITH p AS (SELECT a, k AS b FROM t), q AS (SELECT a FROM p)"
  expect rewritten("{before} SELECT * FROM q")
    == "WITH p AS (SELECT b AS a, k AS b FROM t), q AS (SELECT a AS b FROM p) SELECT * FROM q"
  expect rewritten("{before} SELECT max(a) FROM q")
    == "WITH p AS (SELECT b AS a, k AS b FROM t), q AS (SELECT a FROM p) SELECT max(a) FROM q"
}

test "a join on the name neither loses a key nor gains one" {
  expect rewritten("SELECT * FROM (SELECT * FROM t) s JOIN u USING (a)")
    == "SELECT s.b, s.k, u.j FROM (SELECT * FROM t) s JOIN u ON s.b = u.a"
  expect rewritten("SELECT v.* FROM v NATURAL JOIN w") == "SELECT v.* FROM v JOIN w ON TRUE"
}

test "a USING or a NATURAL join stays if both its sides follow" {
  expect_just_renamed(
    each(
      "SELECT * FROM t JOIN v USING (/* key */ #)",
      "SELECT * FROM t RIGHT JOIN (SELECT * FROM t) s USING (k, #) NATURAL JOIN v",
      "SELECT count(#) FROM t FULL JOIN v USING (#) NATURAL FULL JOIN t s WHERE # > 0",
    )
  )
}

test "the column that a FULL join merges keeps its name" {
  expect rewritten("SELECT a FROM t FULL JOIN v USING (a) ORDER BY a")
    == "SELECT b AS a FROM t FULL JOIN v USING (b) ORDER BY a"
  expect rewritten("SELECT * FROM t NATURAL FULL JOIN v")
    == "SELECT COALESCE(t.b, v.b) AS a, t.k, v.n FROM t NATURAL FULL JOIN v"
  expect rewritten("SELECT a FROM t FULL JOIN u USING (a)")
    == "SELECT COALESCE(t.b, u.a) AS a FROM t FULL JOIN u ON t.b = u.a"
}

test "only a name that would be misread is qualified" {
  expect rewritten("WITH p AS (SELECT a FROM t) SELECT a FROM p, w ORDER BY a")
    == "WITH p AS (SELECT b FROM t) SELECT p.b FROM p, w ORDER BY b"
  expect rewritten("SELECT a FROM t WHERE EXISTS (SELECT * FROM w WHERE b = a)")
    == "SELECT b FROM t WHERE EXISTS (SELECT * FROM w WHERE b = t.b)"
  expect rewritten("SELECT a FROM t RIGHT JOIN u USING (a)")
    == "SELECT a FROM t RIGHT JOIN u ON t.b = u.a"
}

test "only a join whose keys would change is spelled out, and each other * stays" {
  before = "WITH p AS (SELECT * FROM t NATURAL JOIN v) SELECT p.* FROM p JOIN w USING (k) JOIN u"
  expect rewritten("{before} USING (a)") == "{before} ON p.b = u.a"
  expect rewritten("SELECT a FROM t JOIN u USING (a) JOIN v USING (a)")
    == "SELECT b FROM t JOIN u ON t.b = u.a JOIN v USING (b)"
}

test "only an alias that hides a qualifier is renamed" {
  before = "WITH v AS (SELECT * FROM v) SELECT * FROM v WHERE EXISTS (SELECT 1 FROM w"
  expect rewritten("{before} v WHERE b = a)") == "{before} v_2 WHERE b = v.b)"
}
