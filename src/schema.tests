import ./refusal { Refusal }
import ./values { Column }

fn table_t() -> Definition {
  Definition { id: 1, name: "t", form: :table([Column { name: "a", kind: :integer }]) }
}

fn view(id: Int, name: Str, sql: Str) -> Definition {
  Definition { id, name, form: :view(sql, false) }
}

test "views resolve through layers" {
  schema = Schema([
    table_t(),
    view(2, "v", "SELECT a > 0 AS big FROM t"),
    view(3, "w", "SELECT * FROM v"),
    view(4, "x", "SELECT a FROM t"),
  ])
  expect schema.named("w").columns == [Column { name: "big", kind: :boolean }]
  expect schema.downstream(2).keys() == [2, 3]
  expect schema.downstream(1).keys() == [1, 2, 3, 4]
}

test "a definition that doesn't fit is refused" {
  definition = each(
    view(2, "t", "SELECT 1 AS a"),
    view(2, "v", "SELECT a, a FROM t"),
    view(2, "v", "SELECT * FROM v"),
  )
  expect Schema([table_t(), definition]) fails Refusal { .. }
}
