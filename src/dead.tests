import ./helpers { catalog }

fn dead_after(sql: Str) -> Text {
  schema = catalog("CREATE TABLE t (a INT, b INT, c INT); {sql}").schema
  dead_lines(schema, dead_parts(schema)).join(", ")
}

fn dead_under(query: Str) -> Text { dead_after("CREATE VIEW top AS {query}; PUBLISH top") }

test dead_under {
  "SELECT * FROM t"                                 => ""
  "SELECT 1"                                        => "table t"
  "SELECT count(*) FROM t"                          => "column t.b, column t.c"
  "SELECT count(*) FROM t WHERE c > 0"              => "column t.a, column t.b"
  "SELECT 1 FROM t JOIN t u USING (b) ORDER BY u.c" => "column t.a"
  "SELECT b FROM (SELECT * FROM t) s"               => "column t.a, column t.c"
  "SELECT b FROM (SELECT DISTINCT * FROM t) s"      => ""
  "WITH unread AS (SELECT * FROM t) SELECT 1"       => "table t"
}

test "a first column is settled for a reader before what it reads" {
  expect dead_after("""
    CREATE VIEW low AS SELECT b, c FROM t;
    CREATE VIEW high AS SELECT c, b FROM low;
    CREATE VIEW n AS SELECT count(*) FROM t, low, high;
    PUBLISH n
    """)
    == "column high.b, column low.b, column t.a, column t.b"
}

test "a first column that needs no other leaves the one beneath it live too" {
  expect dead_after("""
    CREATE VIEW v AS SELECT 1 AS one, c FROM t;
    CREATE VIEW n AS SELECT count(*) FROM v;
    PUBLISH n
    """)
    == "column t.b, column t.c, column v.c"
}

test "names are sorted by their bytes, without quotes" {
  views = ["é", `"select"`, "a_", `"a b"`, "a", `"Z"`].map(name => "CREATE VIEW {name} AS SELECT 1")
  expect dead_after("{views.join(";")}; PUBLISH t")
    == `view "Z", view a, view "a b", view a_, view "select", view é`
}
