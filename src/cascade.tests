import ./helpers { catalog }

// Each test renames t.a to b. v passes it on, u has an a of its own, and w has a b.
const start = """
  CREATE TABLE t (a INT, k INT);
  CREATE TABLE u (a INT, j INT);
  CREATE TABLE w (b INT, k INT);
  CREATE VIEW v AS SELECT a, k AS n FROM t;
  """

// The tables and views that have a column renamed, once there are these views too.
fn reached(views: Str) -> Text {
  schema = catalog(start + views).schema
  cascade = Cascade(schema, schema.named("t").id(), 0, "b")
  cascade.columns.map((id, _) => schema.get(id).label()).join(" ")
}

fn follows(query: Str) -> Bool { reached("CREATE VIEW x AS {query}") == "t v x" }

test "a column that's just passed on follows" {
  expect follows(
    each(
      "SELECT k, a FROM t",
      "SELECT (v.a) AS a FROM v",
      "SELECT DISTINCT * FROM v ORDER BY n LIMIT 1",
      "SELECT a, count(*) FROM t GROUP BY a",
      "WITH p AS (SELECT v.* FROM u, v) SELECT * FROM (SELECT n, a FROM p) s",
      "SELECT a FROM (SELECT a, k AS b FROM t) s",
    )
  )
}

test "one that's computed, comes from elsewhere or has had another name doesn't" {
  expect not follows(
    each(
      "SELECT sum(a) AS a FROM t",
      "SELECT CAST(a AS INT) AS a FROM t",
      "SELECT (SELECT a) AS a FROM t",
      "SELECT k AS a FROM t WHERE a > 0",
      "SELECT u.a FROM t, u",
      "WITH t AS (SELECT a FROM u) SELECT t.a FROM t, v",
      "SELECT a AS c FROM t",
      "SELECT c AS a FROM (SELECT a AS c FROM t) s",
    )
  )
}

test "the first side of a set operation decides" {
  operation = each("UNION", "UNION ALL", "INTERSECT", "EXCEPT")
  expect follows("SELECT a FROM t {operation} SELECT b FROM w")
  expect not follows("SELECT a FROM u {operation} SELECT a FROM t")
}

test "a merged column passes on the left side, the right in a RIGHT join, and none in a FULL one" {
  (kind, side) = each(("INNER", "left"), ("LEFT", "left"), ("RIGHT", "right"), ("FULL", "neither"))
  item = each("a", "*")
  expect follows("SELECT {item} FROM t {kind} JOIN u USING (a)") == (side == "left")
  expect follows("SELECT {item} FROM u NATURAL {kind} JOIN t") == (side == "right")
  expect follows("SELECT {item} FROM t {kind} JOIN v USING (a)") == (side != "neither")
  expect follows("SELECT t.a FROM u {kind} JOIN t USING (a)")
}

test "a view that has the new name stops it, for the views above too" {
  expect reached("""
    CREATE VIEW taken AS SELECT a, k AS b FROM t;
    CREATE VIEW above AS SELECT a FROM taken;
    CREATE VIEW around AS SELECT v.a FROM taken, v
    """)
    == "t v around"
}
