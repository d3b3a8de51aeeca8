import system { FakeDisk }
import ./helpers { answer, catalog, new_home, query_rows, saved_in }
import ./refusal { Refusal }
import ./script
import ./values { Column }

with Fs, Disk, FileInfo, FileControl = FakeDisk.new()

// Has t under the layers v and w, and u under x. w and x are stored.
fn sample(home: Home) -> Database {
  var database = Database(home, store.load(home))
  for name in ["t", "u"] {
    id = database.create(name, "", :table([Column { name: "a", kind: :integer }]))
    database.add_rows(id, [[:integer(5)]])
  }

  _ = database.create("v", "", :view("SELECT 10 / a AS b FROM t", false))
  _ = database.create("w", "", :view("SELECT sum(b) AS c FROM v", true))
  _ = database.create("x", "", :view("SELECT * FROM u", true))
  saved_in(home, database)
}

test "a change of rows rebuilds only the stored views that are built on them" {
  home = new_home()
  var database = sample(home)
  database.add_rows(1, [[:integer(1)]])
  expect query_rows(database, "SELECT c FROM w")[0][0] == :integer(12)
  expect database.draft().fresh.keys() == [1, 4]
  expect query_rows(saved_in(home, database), "SELECT c FROM w")[0][0] == :integer(12)
}

test "a stored view is read from its own file" {
  home = new_home()
  database = sample(home)
  _ = Fs.files.swap_remove("db/rows/1-1")
  expect query_rows(database, "SELECT c FROM w")[0][0] == :integer(2)
}

test "a rebuild that fails names the view" {
  home = new_home()
  var database = sample(home)
  database.set_rows(1, [[:integer(0)]])
  expect database.draft() fails Refusal { message: "in v: division by zero", .. }
}

test "a saved view that a script can't say any more keeps its meaning, and follows changes" {
  (sql, rows) = each(
    ("SELECT count(*) FROM t, t u RIGHT JOIN t v ON v.a = 0", "2"),
    ("SELECT a ISNULL FROM t NOTNULL", "10;9"),
    ("SELECT CAST(a AS TEXT) FROM (SELECT a, b FROM t) s ORDER BY a", "9;10"),
    ("SELECT CAST(a AS TEXT) FROM t ORDER BY a", "9;10"),
    ("SELECT CASE WHEN a = 9 THEN 11 ELSE a END FROM t ORDER BY a", "11;10"),
    ("SELECT (SELECT a FROM t v WHERE v.a <> t.a) FROM t ORDER BY a", "10;9"),
    ("SELECT CAST(length(a || '') AS INT) FROM t, (SELECT 0 AS length) s ORDER BY length", "2;1"),
    ("SELECT a FROM t WHERE a IN (SELECT a FROM (SELECT CAST(a + 1 AS INT), b FROM t) s)", "10;9"),
    ("WITH p AS (SELECT (SELECT a), b FROM t) SELECT \"?column?\" FROM p", "10;9"),
    ("SELECT a IN ((SELECT a FROM t WHERE FALSE)) AS n FROM t", "-;-"),
    ("SELECT a FROM t -- big ones\rWHERE b > 1", "10;9"),
  )
  home = new_home()
  var database = catalog("CREATE TABLE t (a INT, b INT); INSERT INTO t VALUES (10, 1), (9, 2)")
  _ = database.create("x", "", :view(sql, each(false, true)))
  for change in ["RENAME a TO c", "DROP b", "ADD a INT", "RENAME TO u"] {
    database = saved_in(home, database)
    expect answer(database, "SELECT * FROM x") == rows
    _ = script.run(edit database, "ALTER TABLE t {change}")
    expect answer(database, "SELECT * FROM x") == rows
  }
}
