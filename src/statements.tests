import ./refusal { Refusal }

fn parsed(sql: Str) -> List<Statement> { parse_script(sql, :strict) }

test "a view keeps its text and the comment above it" {
  script = "-- Tables\nCREATE TABLE t (a INT); -- of t\n-- Ask Ann.\n"
    + "CREATE MATERIALIZED VIEW v AS /* x */ SELECT ';'\n  FROM t ;;"
  statements = parsed(script)
  expect statements.map(statement => statement.note) == ["-- Tables", "-- Ask Ann."]
  :create_view(view) = statements[1].action else panic("it's a view")
  expect view.is_stored and view.sql == "/* x */ SELECT ';'\n  FROM t"
  expect script[view.sql_start..].starts_with(view.sql)
}

test "a comment that starts beside one statement isn't the next one's" {
  script = "DELETE FROM t; /* one\ntwo */ DELETE FROM t"
  expect parsed(script)[1].note == ""
}

test "statements that change rows" {
  statements =
    parsed("INSERT INTO t (a) VALUES (1), (2); INSERT INTO t (SELECT 1); UPDATE t SET a = 1, b = 2")
  expect statements[0].action is :insert("t", some([_]), :values([_, _]))
  expect statements[1].action is :insert("t", none, :query(_))
  expect statements[2].action is :update("t", [_, _], none)
}

test "the words for publishing are still names" {
  name = each("publish", "unpublish", "view", "prune", "views")
  statements = parsed("CREATE TABLE {name} ({name} INT); PUBLISH {name}; UNPUBLISH {name}")
  expect statements[1].action == :publish(name, true)
  expect statements[2].action == :publish(name, false)
}

test "PRUNE has to say how much" {
  expect parsed("PRUNE ALL; prune views").map(statement => statement.action)
    == [:prune(:all), :prune(:views)]
  expect parsed(each("PRUNE", "PRUNE t", "PRUNE ALL VIEWS")) fails Refusal { .. }
}

test "only a column's rename takes CASCADE" {
  start = "ALTER TABLE t RENAME"
  expect parsed("{start} a TO b CASCADE")[0].action is :alter(_, :rename_column("a", "b", true))
  expect parsed("{start} a TO cascade")[0].action
    is :alter(_, :rename_column("a", "cascade", false))
  expect parsed("{start} {each("TO u CASCADE", "a TO b RESTRICT")}") fails Refusal { .. }
}

test "mistakes are refused" {
  script = each("DELETE FROM t DELETE FROM u", "CREATE TABLE t (a REAL)", "SELECT 1")
  expect parsed(script) fails Refusal { .. }
}
